// roadworks [--as-planned] [--width N] [--height N] [PLAN]
//
// Reads a plan of roadworks, and prints its clashes, the delays that clear them and a chart.

import cli
import io
import system
import ./chart { Cells }
import ./plan
import ./plan_file { Mistake }
import ./report { Outcome }

// Finds where road crews would clash, and the smallest delays that clear them.
data Options {
  plan: cli.FileOrDash?,  // the jobs on the road, or else standard input
  as_planned: Bool,       // draw the chart without the delays
  width: Cells = 72,      // the most columns of road in the chart
  height: Cells = 40,     // the most rows of time in the chart
}

Options is cli.Cli { plan as "PLAN" }

const exit_problems_remain: u8 = 1
const exit_bad_input: u8 = 2
const exit_output_lost: u8 = 3

fn read_plan(file: cli.FileOrDash?) -> plan.Plan {
  reader = io.reader_or_stdin(file?.path())
  bytes = reader.read_all()
  plan_file.read(bytes.utf8()
    else fail Mistake { line: none, message: "the plan isn't UTF-8 text" })
}

fn complain(exit_code: u8, message: Str) -> u8 {
  io.report(exit_code, "roadworks: {system.unquoted_line(message)}")
}

fn main() -> u8 {
  // The claims write out the exit codes on purpose, so that a wrong constant can't be proved right.

  // What's scheduled is the plan that was read, and a mistake in it ends the run.
  claim before Outcome.of(scheduled) {
    any plan_file.read(_) returned given { given == scheduled }
  }

  claim if plan_file.read failed _ or read_plan failed _ { result == 2 and Outcome.of never called }

  // Unless it stops at its options, it only ends with 0 or 1 once a plan's report is written.
  claim cli.read failed _ or result >= 2 or (Outcome.of returned _ and io.with_stdout returned _)

  // Every plan that's accepted gets scheduled.
  claim after plan_file.read(_) returned _ { Outcome.of returned _ }

  // A script can trust the exit code to say whether a clash or a broken follow line remains.
  claim every Outcome.of(_) returned outcome {
    if io.with_stdout failed _ {
      result == 3
    } else {
      result
        == if outcome.remaining_clashes.size == 0 and outcome.remaining_breaches.size == 0 {
          0
        } else {
          1
        }
    }
  }

  options = cli.read<Options>("roadworks") catch e { return cli.report(e) }
  given = read_plan(options.plan) catch e {
    return complain(exit_bad_input, match e {
      Mistake { line: some(line), message } => "line {line}: {message}"
      Mistake { line: none, message } => message
      io.Error(cause) => "{cause}"
    })
  }

  outcome = Outcome.of(given)
  text = outcome.tables() + outcome.chart(options.as_planned, options.width, options.height)
  io.with_stdout(print => print(text)) catch e {
    return complain(exit_output_lost, "the output is incomplete: {e}")
  }

  is_clear = outcome.remaining_clashes.is_empty() and outcome.remaining_breaches.is_empty()
  if is_clear { 0 } else { exit_problems_remain }
}
