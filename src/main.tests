// These tests run the real main on a simulated machine. The ones here are about the command line,
// and end_to_end/ has a file for each other subject, which uses the same helpers.
import server/scenarios { CommandResult, run_command, write_file }

const example: Str = embed "../examples/department.plan"
const example_register: Str = embed "../examples/department.register"
const first_plan: Str = embed "../examples/first.plan"
const first_register: Str = embed "../examples/first.register"
const readme: Str = embed "../README.md"

with scenarios

// `stet test --thorough` only damages the input of a test's first scene. So a test that runs
// several commands runs them all in one call of this, and doesn't use the two helpers below.
pub fn with_tool(scene: fn()) {
  scenarios.run(main, autostart: false, files: [("plan", example)], scene)
}

pub fn expect_output(arguments: Str, input: Str, stdout: Str) {
  with_tool(() => {
    expect run_command(arguments, input: input) == CommandResult { stdout }
  })
}

pub fn expect_mistake(input: Str, message: Str) {
  stderr = "holds: {message}\n"
  with_tool(() => {
    expect run_command("", input: input) == CommandResult { exit_code: 1, stderr }
  })
}

// The first three lines of most plans in these tests.
pub fn settings(until: Str) -> Text {
  "until {until}\narchive after 2 years\noffsite after 5 years\n"
}

test "the plan that README.md begins with runs as shown" {
  expect readme.contains(first_plan) and readme.contains(first_register)
  expect_output("", first_plan, first_register)
}

test "the example gives its register, from a file or from standard input" {
  with_tool(() => {
    expect run_command("plan") == CommandResult { stdout: example_register }
    expect run_command("", input: example) == CommandResult { stdout: example_register }
  })
}

test "another seed gives another run, and gives it every time" {
  with_tool(() => {
    other = run_command("plan --seed 2")
    expect other.exit_code == 0 and other.stdout != example_register
    expect run_command("plan --seed 2") == other
  })
}

test "an earlier date shows the same run partway through" {
  with_tool(() => {
    register = run_command("plan --until 2021-06-01").stdout
    expect register.starts_with("Register on 2021-06-01\n")
    expect register.ends_with("tax-audit  birch   2021-05-12  acknowledged on 2021-06-01\n")
  })
}

test "an earlier date can show a move, a signing and a disposal that are yet to be done" {
  legal = settings(until: "2030-01-01") + """
    contract acme signed 2020-02-29 keep 3 years
    amendment acme-renewal signed 2023-01-31 keep 13 months
    contract birch signed 2015-03-01 keep 7 years
    """
  stdout = """
    Register on 2022-03-02

    DOCUMENT        LOCATION                                 STATUS
    acme            working and archive (moving to archive)  kept for retention through 2023-02-28; retention of acme-renewal through 2024-02-29
      acme-renewal  -                                        to be signed on 2023-01-31
    birch           offsite                                  awaiting the disposal order

    """
  with_tool(() => {
    write_file("legal.plan", legal)
    expect run_command("legal.plan --until 2022-03-02") == CommandResult { stdout }
  })
}

test "a plan with no contracts has an empty register" {
  expect_output("", "until 2027-01-07", "Register on 2027-01-07\n\nDOCUMENT  LOCATION  STATUS\n")
}

test "a mistake in the plan exits with 1, and a bad command line with 2" {
  with_tool(() => {
    expect run_command("", input: "\nuntil")
      == CommandResult { exit_code: 1, stderr: "holds: line 2: expected `until DATE`\n" }
    expect run_command("")
      == CommandResult { exit_code: 1, stderr: "holds: the plan needs `until DATE`\n" }
    expect run_command("x")
      == CommandResult { exit_code: 2, stderr: "holds: \"x\": no such file or folder\n" }
    expect run_command("plan --until soon").exit_code == 2
    expect run_command("plan --seed -1").exit_code == 2
  })
}

test "a trace doesn't change the register" {
  with_tool(() => {
    output = run_command("plan --trace").stdout
    expect output.ends_with("\n\n" + example_register)
    expect output.contains(" (lost)\n") and output.contains(" (duplicated)\n")
    expect output.contains(" dune: offsite is down, and misses the order to purge\n")
  })
}
