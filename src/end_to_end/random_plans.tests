// Random plans go through the whole command, and the model checks each register and trace.
import random
import server/scenarios { run_command }
import /src/auditor { Story, single_spaced }
import /src/main { with_tool }
import /src/protocol { Day }
import /src/samples { Sample }

with scenarios

// Runs the sample, checks its register against the model's, and returns its trace.
fn audited_trace(sample: Sample, until: Day) -> Text {
  output = run_command("--trace", input: sample.plan(until))
  expect output.exit_code == 0
  at = output.stdout.find_bytes("\nRegister on") else panic("there's no register")
  trace = output.stdout[..at]
  register = single_spaced(output.stdout[at + 1..])
  expect register == auditor.expected_register(sample, trace, until)

  // Whatever the model says, only a certified disposal is called destroyed.
  for row in register.filter(line => line.contains("destroyed")) {
    expect sample.families.any(family => {
      family.documents.any(document => row.starts_with(document.name))
        and trace.contains(" {family.name()}: office certifies the disposal\n")
    })
  }

  trace
}

fn audit_some_days(sample: Sample, edit rng: random.Rng) {
  dates = [rng.below(20) - 2, 18 + rng.below(15), 33 + rng.below(40)]
  with_tool(() => {
    for offset in dates { _ = audited_trace(sample, samples.first_day + offset) }
  })
}

test "on any day, the register agrees with the plan and the trace" (seed: u32) {
  var rng = random.new(seed)
  sample = Sample(edit rng)
  audit_some_days(sample, edit rng)
}

test "with `certify after`, the register agrees with the plan and the trace" (seed: u32) {
  var rng = random.new(seed)
  sample = Sample.with_wait(edit rng)
  audit_some_days(sample, edit rng)
}

fn audit_whole_run(sample: Sample, edit rng: random.Rng) {
  soon = samples.first_day + rng.below(90)
  much_later = samples.first_day + 36_500
  with_tool(() => {
    start = audited_trace(sample, soon)
    whole = audited_trace(sample, much_later)
    for family in sample.families {
      so_far = Story(sample, family, start, soon)
      so_far.expect_punctuality(sample)

      story = Story(sample, family, whole, much_later)
      story.expect_holds_obeyed()
      story.expect_nothing_after_certificate()
      story.expect_finished()
      expect so_far.is_start_of(story)
    }
  })
}

test "everything is done on its day, and finished in the end" (seed: u32) {
  var rng = random.new(seed)
  sample = Sample(edit rng)
  audit_whole_run(sample, edit rng)
}

test "with `certify after`, everything is done on its day, and finished in the end" (seed: u32) {
  var rng = random.new(seed)
  sample = Sample.with_wait(edit rng)
  audit_whole_run(sample, edit rng)
}

test "the random plans lead to a certificate without each repository" {
  var registers = ""
  with_tool(() => {
    for seed in 0..200 {
      var rng = random.new(seed)
      input = Sample.with_wait(edit rng).plan(samples.first_day + 200)
      registers.add(run_command("", input: input).stdout)
    }
  })

  for silent in ["working", "archive", "offsite", "archive, offsite"] {
    expect registers.count("without a report from {silent}\n") >= 5
  }
}
