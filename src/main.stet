// holds [PLAN] [--seed N] [--until DATE] [--trace]
import cli
import io
import random
import system
import time
import ./narration
import ./plan { Plan }
import ./register { Register }
import ./simulation

// Simulates moves, holds and disposals of contracts, and prints the register.
data Options {
  plan: cli.File?,    // the families, periods and holds; standard input if it's left out
  seed: u64 = 1,      // chooses which messages are lost, repeated and delayed
  until: time.Date?,  // stop on this date, in place of the plan's
  trace: Bool,        // first print every event, family by family
}

Options is cli.Cli { plan as "PLAN", until as "--until DATE" }

fn read_plan(options: Options) -> Plan {
  var parsed = plan.parse(io.reader_or_stdin(options.plan?.path()).read_all())
  if options.until is some(date) { parsed.until = date.day_number() }
  parsed
}

fn simulate_plan(parsed: Plan, options: Options, write: fn([u8]) fails io.Error) {
  var register = Register(parsed.until, parsed.matters)
  for index, family in parsed.families {
    cluster = simulation.run(parsed, family, random.stream(options.seed, index), (day, event) => {
      if options.trace { write(narration.line(family, day, event)) }
    })

    register.add(family, cluster)
  }

  if options.trace { write("\n") }

  write(register.text())
}

fn report_error(exit_code: u8, message: Str) -> u8 {
  io.report(exit_code, "holds: {system.unquoted_line(message)}")
}

fn main() -> u8 {
  options = cli.read<Options>("holds") catch e { return cli.report(e) }
  parsed = read_plan(options) catch e {
    return match e {
      plan.Mistake(mistake) => report_error(1, mistake.text())
      io.Error(reason) => report_error(2, "{reason}")
    }
  }

  io.with_stdout(write => simulate_plan(parsed, options, write)) catch e {
    return report_error(3, "the output is incomplete: {e}")
  }

  0
}
