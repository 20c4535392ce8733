// These tests run the real main on a simulated machine.
import unicode
import server/scenarios { CommandResult, run_command, start_command }
import ./clashes { Clash }
import ./model { SmallFollows, SmallJobs, Tiny }
import ./plan { Follow, Job }
import ./schedule { Booking }

const mill_road: Str = embed "../examples/mill-road.plan"
const mill_road_report: Str = embed "../examples/mill-road.out"

// The two fixed crews pass between minutes 0 and 1.
const fixed_clash = """
  gap 0 m
  job Sweeper
    priority 1
    length 5 m
    start 0 min at 20 m
    finish 3 min at 20 m
  job Up
    fixed
    length 1 m
    start 0 min at 0 m
    finish 1 min at 100 m
  job Down
    fixed
    length 1 m
    start 0 min at 100 m
    finish 1 min at 0 m
  """

fn with_tool(scene: fn()) {
  scenarios.run(main, autostart: false, files: [("mill-road.plan", mill_road)], scene)
}

test "a plan is read from a file or from standard input" with scenarios {
  with_tool(() => {
    expected = CommandResult { stdout: mill_road_report }
    expect run_command("mill-road.plan") == expected
    expect run_command("", input: mill_road) == expected
    expect run_command("-", input: mill_road) == expected
  })
}

test "a clash between fixed jobs is reported, and the other jobs are still planned" with scenarios {
  with_tool(() => {
    result = run_command("", input: fixed_clash)
    expect result.exit_code == 1
    expect result.stdout.starts_with("""
      Clashes as planned: 3
      Job   With     From min  To min  Where       What happens
      Up    Sweeper      0.19    0.25  20 to 25 m  meet at 0.19
      Up    Down         0.49    0.51  49 to 52 m  meet at 0.49
      Down  Sweeper      0.75    0.81  20 to 25 m  meet at 0.75

      Revised plan, in minutes:
      Mark  Job      Priority  Delay  Start  Finish  Waits for
      A     Up          fixed      0      0       1
      B     Down        fixed      0      0       1
      C     Sweeper         1      1      1       4  Up, Down

      Clashes that remain, between fixed jobs: 1
      Job  With  From min  To min  Where       What happens
      Up   Down      0.49    0.51  49 to 52 m  meet at 0.49

      """)
  })
}

test "a clash that remains is drawn in the revised chart, and one that's cleared isn't"
    with scenarios {
  with_tool(() => {
    revised = run_command("--width 12", input: fixed_clash).stdout
    expect revised.contains("  0 |++++##+++++|\n  1 |  C        |")
    as_planned = run_command("--width 12 --as-planned", input: fixed_clash).stdout
    expect as_planned.contains("  0 |++#+##+++++|\n  1 |  C        |")
  })
}

test "the table gives each job the letter that it has in the chart" with scenarios {
  with_tool(() => {
    jobs = List.filled_by(55, n => model.job("J{n}", 1, 1, [(0, n), (1, n)]))
    lines = run_command("", input: model.plan_text(jobs, 0)).stdout.lines()
    marks = lines
      .filter(line => line.contains("  J") and not line.starts_with("Mark"))
      .map(line => line[..1])
      .join("")
    expect marks.size == 55 and marks.ends_with("xyzABC") and lines.has("  0 |{marks}|")
  })
}

test "the chart can show the plan as it was given, at any size" with scenarios {
  with_tool(() => {
    expect not run_command("mill-road.plan").stdout.contains("##")
    as_planned = run_command("mill-road.plan --as-planned --width 30 --height 12").stdout
    expect as_planned.contains("Chart as planned:") and as_planned.contains("##")
    expect as_planned.contains("A column is 80 m and a row is 30 min.")
    expect run_command("mill-road.plan --width 9").exit_code == 2
  })
}

test "a chart has up to 72 columns and 40 rows, unless it's told otherwise" with scenarios {
  with_tool(() => {
    more = each(0, 1)
    job = model.job("A", 1, 72 + more, [(0, 0), (40 + more, 0)])
    expect run_command("", input: model.plan_text([job], 0)).stdout
      .contains("A column is {1 + more} m and a row is {1 + more} min.")
  })
}

test "a plan may have no jobs" with scenarios {
  with_tool(() => {
    expect run_command("", input: "gap 5 m") == CommandResult {
      stdout: """
        Clashes as planned: none

        Revised plan: no jobs

        Clashes that remain, between fixed jobs: none

        """,
    }
  })
}

fn refusal(message: Str) -> CommandResult {
  CommandResult { exit_code: 2, stderr: "roadworks: {message}\n" }
}

test "a bad plan gets a message, and no schedule" with scenarios {
  with_tool(() => {
    expect run_command("x") == refusal(`"x": no such file or folder`)
    expect run_command("", input: "") == refusal(`the plan needs a line such as "gap 50 m"`)
    expect run_command("", input: mill_road.replace("120 m", "120"))
      == refusal(`line 19: expected "length METERS m"`)

    scenarios.write_file("latin-1", [u8(0xe9)])
    expect run_command("latin-1") == refusal("the plan isn't UTF-8 text")
  })
}

test "a plan can't send escape codes to the terminal" with scenarios {
  with_tool(() => {
    result = run_command("", input: mill_road.replace(each("Paving", "pause"), "\u{1b}[2J"))
    printed = result.stdout + result.stderr
    expect printed.contains("[2J") and not printed.contains("\u{1b}")
  })
}

test "a reader that goes away ends the tool with 141" with scenarios {
  with_tool(() => {
    process = start_command("mill-road.plan")
    process.close_output()
    expect process.wait_for_exit(1m) == 141
  })
}

fn minutes_text(step: Int) -> Text { (F64(step) / 100.0).to_fixed(2) }

fn expected_clashes(title: Str, found: [Clash], bookings: [Booking]) -> Text {
  if found.is_empty() { return "{title}: none\n" }

  var rows: List<List<Text>> = [["Job", "With", "From min", "To min", "Where", "What happens"]]
  for clash in found {
    (low, high) = model.place(clash, bookings, clash.steps.first, clash.steps.last)
      else panic("a clash has a place")
    rows.push([
      bookings[clash.upper].job.name,
      bookings[clash.lower].job.name,
      minutes_text(clash.steps.first),
      minutes_text(clash.steps.last + 1),
      "{low} to {high} m",
      model.meeting(clash, bookings).map(step => "meet at {minutes_text(step)}") else "too close",
    ])
  }

  "{title}: {found.size}\n" + unicode.format_table(rows, [:left, :left, :right, :right])
}

// The rows for the follow lines that are broken.
fn broken_lines(bookings: [Booking], follows: [Follow]) -> List<List<Text>> {
  var rows = List<List<Text>>()
  for follower, behind in bookings {
    for leader, ahead in bookings {
      line = follows.first_where(each => each.follower == follower and each.leader == leader)
        else continue
      (low, high) = model.place_too_soon(ahead, behind, line.minutes) else continue
      minutes = model.minutes_too_soon(ahead, behind, line.minutes)
      rows.push([behind.job.name, ahead.job.name, "{minutes}", "{low} to {high} m"])
    }
  }

  rows
}

fn expected_order(title: Str, bookings: [Booking], follows: [Follow]) -> Text? {
  if follows.is_empty() { return none }
  var rows = broken_lines(bookings, follows)
  if rows.is_empty() { return "{title}: none\n" }

  rows.insert(0, ["Job", "Follows", "Minutes too soon", "Where"])
  "{title}: {rows.size - 1}\n" + unicode.format_table(rows, [:left, :left, :right])
}

fn expected_bookings(bookings: [Booking], follows: [Follow], gap: Int) -> Text {
  if bookings.is_empty() { return "Revised plan: no jobs\n" }

  var rows: List<List<Text>> = [
    ["Mark", "Job", "Priority", "Delay", "Start", "Finish", "Waits for"],
  ]
  for index, booking in bookings {
    Booking { job, delay } = booking
    minutes = job.legs.flat_map(leg => [leg.start.minute + delay, leg.end.minute + delay])
    in_the_way =
      model.in_the_way(bookings[..index], Booking { job, delay: delay - 1 }, follows, gap)

    rows.push([
      "ABCDEF"[index..index + 1],
      job.name,
      if job.priority is :ranked(rank) { "{rank}" } else { "fixed" },
      "{delay}",
      "{minutes[0]}",
      "{minutes[minutes.size - 1]}",
      if delay > 0 { in_the_way.join(", ") } else { "" },
    ])
  }

  "Revised plan, in minutes:\n"
    + unicode.format_table(rows, [:left, :left, :right, :right, :right, :right])
}

// chart.tests checks how a chart is drawn, so this only checks what it's drawn from.
fn expect_the_models_report(jobs: [Job], follows: [Follow], gap: Int, as_planned: Bool) {
  revised = model.revise(jobs, gap, follows)
  planned = revised.map(booking => Booking { job: booking.job, delay: 0 })
  planned_clashes = model.all_clashes(planned, gap)
  remaining = model.all_clashes(revised, gap)

  var expected = [
    some(expected_clashes("Clashes as planned", planned_clashes, planned)),
    expected_order("Out of order as planned", planned, follows),
    expected_bookings(revised, follows, gap),
    expected_clashes("Clashes that remain, between fixed jobs", remaining, revised),
    expected_order("Fixed jobs that remain out of order", revised, follows),
  ]
    .filter_map(text => text)
    .join("\n")
  if as_planned {
    if chart.draw(planned, planned_clashes, 20, 12) is some(text) {
      expected += "\nChart as planned:\n{text}"
    }
  } else if chart.draw(revised, remaining, 20, 12) is some(text) {
    expected += "\nRevised chart:\n{text}"
  }

  is_clear = remaining.is_empty() and broken_lines(revised, follows).is_empty()
  with_tool(() => {
    options = "--width 20 --height 12" + if as_planned { " --as-planned" } else { "" }
    expect run_command(options, input: model.plan_text(jobs, gap, follows))
      == CommandResult { exit_code: if is_clear { 0 } else { 1 }, stdout: expected }
  })
}

test "the whole report and the exit code are the model's" (
  small_jobs: SmallJobs,
  gap: Tiny,
  as_planned: Bool,
) with scenarios {
  expect_the_models_report(model.jobs(small_jobs), [], gap, as_planned)
}

test "with follow lines, the whole report and the exit code are the model's" (
  small_jobs: SmallJobs,
  lines: SmallFollows,
  gap: Tiny,
  as_planned: Bool,
) with scenarios {
  jobs = model.jobs(small_jobs)
  expect_the_models_report(jobs, model.follows(jobs, lines), gap, as_planned)
}
