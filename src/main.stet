// holds [PLAN] [--seed N] [--until DATE] [--matter NAME] [--trace]
import cli
import io
import random
import system
import time
import ./cluster { Cluster }
import ./matter_report { MatterReport }
import ./matters { MatterId }
import ./narration
import ./plan { Plan, has_holds_in_order }
import ./plan_reader
import ./register { Register }
import ./simulation { follows_plan }

// Simulates moves, holds and disposals of contracts, and prints the register.
data Options {
  plan: cli.File?,    // the families, periods and holds; standard input if it's left out
  seed: u64 = 1,      // chooses which messages are lost, repeated and delayed
  until: time.Date?,  // stop on this date, in place of the plan's
  matter: Text?,      // print this matter's findings, in place of the register
  trace: Bool,        // first print every event, family by family
}

Options is cli.Cli {
  plan as "PLAN", until as "--until DATE", matter as "--matter NAME"
}

fn read_plan(options: Options) -> Plan {
  var parsed = plan_reader.parse(io.reader_or_stdin(options.plan?.path()).read_all())
  if options.until is some(date) { parsed.until = date.day_number() }
  parsed
}

// A family's run depends on its position in the plan, and not on which others are run.
fn run_family(parsed: Plan, at: Size, options: Options, write: fn([u8]) fails io.Error) -> Cluster {
  proved require every family in parsed.families { has_holds_in_order(family) }
  claim if succeeds {
    result.today == parsed.until and follows_plan(result, parsed.families[at])
  }

  family = parsed.families[at]
  simulation.run(parsed, family, random.stream(options.seed, at), (day, event) => {
    if options.trace { write(narration.line(family, day, event)) }
  })
}

fn run_plan(parsed: Plan, options: Options, write: fn([u8]) fails io.Error) -> Text {
  var register = Register(parsed.until, parsed.matters)
  for at, family in parsed.families { register.add(family, run_family(parsed, at, options, write)) }
  register.text()
}

fn run_matter(
  parsed: Plan,
  id: MatterId,
  options: Options,
  write: fn([u8]) fails io.Error,
) -> Text {
  var report = MatterReport(parsed.until, parsed.matters[id])
  for at, family in parsed.families {
    index = family.holds.find_where(hold => hold.matter == id and hold.placed <= parsed.until)
      else continue
    report.add(family, run_family(parsed, at, options, write), index)
  }

  report.text()
}

fn simulate_plan(
  parsed: Plan,
  chosen: MatterId?,
  options: Options,
  write: fn([u8]) fails io.Error,
) {
  text = match chosen {
    some(id) => run_matter(parsed, id, options, write)
    none => run_plan(parsed, options, write)
  }

  if options.trace { write("\n") }

  write(text)
}

fn report_error(exit_code: u8, message: Str) -> u8 {
  io.report(exit_code, "holds: {system.unquoted_line(message)}")
}

fn main() -> u8 {
  options = cli.read<Options>("holds") catch e { return cli.report(e) }
  parsed = read_plan(options) catch e {
    return match e {
      plan_reader.Mistake(mistake) => report_error(1, mistake.text())
      io.Error(reason) => report_error(2, "{reason}")
    }
  }

  chosen = parsed.matters.find_where(matter => options.matter == matter.name)
  if options.matter is some(name) and chosen is none {
    return report_error(2, "the plan has no matter `{name}`")
  }

  io.with_stdout(write => simulate_plan(parsed, chosen, options, write)) catch e {
    return report_error(3, "the output is incomplete: {e}")
  }

  0
}
