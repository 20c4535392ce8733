// The command itself: its input, options and exit codes. These tests run the real main on a
// simulated machine, and so do those in cases/, which try whole plans, with a file for each
// subject.

import server/scenarios { CommandResult, run_command, start_command }
import ./model

const mill_road: Str = embed "../examples/mill-road.plan"
const mill_road_report: Str = embed "../examples/mill-road.out"

pub fn with_tool(scene: fn()) {
  scenarios.run(main, autostart: false, files: [("mill-road.plan", mill_road)], scene)
}

fn refusal(message: Str) -> CommandResult {
  CommandResult { exit_code: 2, stderr: "roadworks: {message}\n" }
}

pub fn expect_report(plan_text: Str, exit_code: u8, stdout: Str) {
  with_tool(() => {
    expect run_command("--width 30 --height 10", input: plan_text)
      == CommandResult { exit_code, stdout }
  })
}

pub fn expect_refusal(plan_text: Str, message: Str) {
  with_tool(() => { expect run_command("", input: plan_text) == refusal(message) })
}

test "a plan is read from a file or from standard input" with scenarios {
  with_tool(() => {
    expected = CommandResult { stdout: mill_road_report }
    expect run_command("mill-road.plan") == expected
    expect run_command("", input: mill_road) == expected
    expect run_command("-", input: mill_road) == expected
  })
}

test "the table gives each job the letter that it has in the chart" with scenarios {
  with_tool(() => {
    jobs = List.filled_by(55, n => model.job("J{n}", 1, 1, [(0, n), (1, n)]))
    lines = run_command("", input: model.plan_text(jobs, 0)).stdout.lines()
    marks = lines
      .filter(line => line.contains("  J") and not line.starts_with("Mark"))
      .map(line => line[..1])
      .join("")
    expect marks.size == 55 and marks.ends_with("xyzABC") and lines.has("  0 |{marks}|")
  })
}

test "the chart can show the plan as it was given, at any size" with scenarios {
  with_tool(() => {
    expect not run_command("mill-road.plan").stdout.contains("##")
    as_planned = run_command("mill-road.plan --as-planned --width 30 --height 12").stdout
    expect as_planned.contains("Chart as planned:") and as_planned.contains("##")
    expect as_planned.contains("A column is 80 m and a row is 30 min.")
    expect run_command("mill-road.plan --width 9").exit_code == 2
  })
}

test "a chart has up to 72 columns and 40 rows, unless it's told otherwise" with scenarios {
  with_tool(() => {
    more = each(0, 1)
    job = model.job("A", 1, 72 + more, [(0, 0), (40 + more, 0)])
    expect run_command("", input: model.plan_text([job], 0)).stdout
      .contains("A column is {1 + more} m and a row is {1 + more} min.")
  })
}

test "a plan may have no jobs" with scenarios {
  with_tool(() => {
    given = each("gap 5 m", "# Nothing is booked yet.\ngap 50 m\n")
    expect run_command("", input: given) == CommandResult {
      stdout: """
        Clashes as planned: none

        Revised plan: no jobs

        Clashes that remain, between fixed jobs: none

        """,
    }
  })
}

test "a bad plan gets a message, and no schedule" with scenarios {
  with_tool(() => {
    expect run_command("x") == refusal(`"x": no such file or folder`)
    expect run_command("", input: "") == refusal(`the plan needs a line such as "gap 50 m"`)
    expect run_command("", input: mill_road.replace("120 m", "120"))
      == refusal(`line 19: expected "length METERS m"`)

    scenarios.write_file("latin-1", [u8(0xe9)])
    expect run_command("latin-1") == refusal("the plan isn't UTF-8 text")
  })
}

test "a plan can't send escape codes to the terminal" with scenarios {
  with_tool(() => {
    result = run_command("", input: mill_road.replace(each("Paving", "pause"), "\u{1b}[2J"))
    printed = result.stdout + result.stderr
    expect printed.contains("[2J") and not printed.contains("\u{1b}")
  })
}

test "a reader that goes away ends the tool with 141" with scenarios {
  with_tool(() => {
    process = start_command("mill-road.plan")
    process.close_output()
    expect process.wait_for_exit(1m) == 141
  })
}
