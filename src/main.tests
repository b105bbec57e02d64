// These tests run the real main on a simulated machine.
import server/scenarios { CommandResult, run_command }

const example: Str = embed "../examples/department.plan"
const example_register: Str = embed "../examples/department.register"

fn with_tool(scene: fn()) {
  scenarios.run(main, autostart: false, files: [("plan", example)], scene)
}

test "the example gives its register, from a file or from standard input" with scenarios {
  with_tool(() => {
    expect run_command("plan") == CommandResult { stdout: example_register }
    expect run_command("", input: example) == CommandResult { stdout: example_register }
  })
}

test "another seed gives another run, and gives it every time" with scenarios {
  with_tool(() => {
    other = run_command("plan --seed 2")
    expect other.exit_code == 0 and other.stdout != example_register
    expect run_command("plan --seed 2") == other
  })
}

test "an earlier date shows the same run partway through" with scenarios {
  with_tool(() => {
    register = run_command("plan --until 2021-06-01").stdout
    expect register.starts_with("Register on 2021-06-01\n")
    expect register.ends_with("tax-audit  birch   2021-05-12  acknowledged on 2021-06-01\n")
  })
}

test "a plan with no contracts has an empty register" with scenarios {
  with_tool(() => {
    expect run_command("", input: "until 2027-01-07").stdout
      == "Register on 2027-01-07\n\nDOCUMENT  LOCATION  STATUS\n"
  })
}

test "a mistake in the plan exits with 1, and a bad command line with 2" with scenarios {
  with_tool(() => {
    expect run_command("", input: "\nuntil")
      == CommandResult { exit_code: 1, stderr: "holds: line 2: expected `until DATE`\n" }
    expect run_command("")
      == CommandResult { exit_code: 1, stderr: "holds: the plan needs `until DATE`\n" }
    expect run_command("x")
      == CommandResult { exit_code: 2, stderr: "holds: \"x\": no such file or folder\n" }
    expect run_command("plan --until soon").exit_code == 2
    expect run_command("plan --seed -1").exit_code == 2
  })
}
