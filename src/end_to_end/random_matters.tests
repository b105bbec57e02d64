// Random plans with matters go through the whole command, and the model checks what's said of each.
import random
import server/scenarios { run_command }
import /src/auditor { Summary, single_spaced }
import /src/main { with_tool }
import /src/matter_samples { SampleWithMatters }
import /src/protocol { Day }
import /src/samples

with scenarios

// Checks the register and each matter's report against a run of the same holds, typed out.
fn audit_matters(with_matters: SampleWithMatters, until: Day, seed: Int) {
  sample = with_matters.typed_out()
  input = with_matters.plan(until)
  options = "--trace --seed {seed}"
  typed = run_command(options, input: sample.plan(until)).stdout
  trace = typed[..typed.find_bytes("\nRegister on") else panic("there's no register")]
  rest = run_command(options, input: input).stdout.strip_prefix(typed) else panic("the runs differ")

  var rows: List<Text> = ["", "MATTER FAMILIES SECURED UNSECURED LOST GONE RELEASED STATUS"]
  for matter in with_matters.matters {
    summary = Summary(matter, sample, trace, until)
    if matter.placed <= until { rows.push(summary.register_row()) }

    events = trace.lines().filter(line => summary.families.any(name => line.contains(" {name}: ")))
    output = run_command("{options} --matter {matter.name}", input: input).stdout
    expect single_spaced(output) == single_spaced(events.join("\n")) + [""] + summary.report()
  }

  expect single_spaced(rest) == if rows.size > 2 { rows } else { [] }
}

test "on any day, what's said of a matter agrees with the plan and the trace" (seed: u32) {
  var rng = random.new(seed)
  with_matters = SampleWithMatters(edit rng)
  with_tool(() => {
    for offset in [rng.below(35), 25 + rng.below(40)] {
      audit_matters(with_matters, samples.first_day + offset, seed)
    }
  })
}

test "a certificate that lacks reports leaves what's said of a matter true" (seed: u32) {
  var rng = random.new(seed)
  var with_matters = SampleWithMatters(edit rng)
  with_matters.sample.certify_after = rng.between(1, 12)
  with_tool(() => audit_matters(with_matters, samples.first_day + 25 + rng.below(40), seed))
}

// Rule 1, from nothing but what's printed.
test "a document that's called secured is still there on any later day until the release" (
  seed: u32,
) {
  var rng = random.new(seed)
  with_matters = SampleWithMatters(edit rng)
  with_tool(() => {
    for matter in with_matters.matters {
      last = (matter.released else matter.placed + 400) - 1
      day = matter.placed + rng.below(15)
      if day > last { continue }

      report = run_command("--matter {matter.name}", input: with_matters.plan(day)).stdout
      later =
        single_spaced(run_command("", input: with_matters.plan(rng.between(day, last))).stdout)
      for row in single_spaced(report).filter(row => row.contains("secured on")) {
        name = row.cut(' ').0
        expect later.any(each => each.starts_with("{name} ") and each.contains(" kept for "))
      }
    }
  })
}

test "the random plans lead to every finding" {
  var reports = ""
  with_tool(() => {
    for seed in 0..100 {
      var rng = random.new(seed)
      input = SampleWithMatters(edit rng).plan(samples.first_day + rng.below(65))
      reports.add(run_command("--matter m0", input: input).stdout)
    }
  })

  for words in ["released", "secured", "not yet", "too late", "before", "LOST", "after"] {
    expect reports.count(words) >= 5
  }
}
