// The command itself: its input, options and exit codes. These tests run the real main on a
// simulated machine, and so do those in cases/, which try whole plans, with a file for each
// subject.

import server/scenarios { CommandResult, run_command, start_command }
import ./model

const mill_road: Str = embed "../examples/mill-road.plan"
const mill_road_report: Str = embed "../examples/mill-road.out"

// The two fixed crews pass between minutes 0 and 1.
const fixed_clash = """
  gap 0 m
  job Sweeper
    priority 1
    length 5 m
    start 0 min at 20 m
    finish 3 min at 20 m
  job Up
    fixed
    length 1 m
    start 0 min at 0 m
    finish 1 min at 100 m
  job Down
    fixed
    length 1 m
    start 0 min at 100 m
    finish 1 min at 0 m
  """

pub fn with_tool(scene: fn()) {
  scenarios.run(main, autostart: false, files: [("mill-road.plan", mill_road)], scene)
}

fn refusal(message: Str) -> CommandResult {
  CommandResult { exit_code: 2, stderr: "roadworks: {message}\n" }
}

pub fn expect_report(plan_text: Str, exit_code: u8, stdout: Str) {
  with_tool(() => {
    expect run_command("--width 30 --height 10", input: plan_text)
      == CommandResult { exit_code, stdout }
  })
}

pub fn expect_refusal(plan_text: Str, message: Str) {
  with_tool(() => { expect run_command("", input: plan_text) == refusal(message) })
}

test "a plan is read from a file or from standard input" with scenarios {
  with_tool(() => {
    expected = CommandResult { stdout: mill_road_report }
    expect run_command("mill-road.plan") == expected
    expect run_command("", input: mill_road) == expected
    expect run_command("-", input: mill_road) == expected
  })
}

test "a clash between fixed jobs is reported, and the other jobs are still planned" with scenarios {
  with_tool(() => {
    result = run_command("", input: fixed_clash)
    expect result.exit_code == 1
    expect result.stdout.starts_with("""
      Clashes as planned: 3
      Job   With     From min  To min  Where       What happens
      Up    Sweeper      0.19    0.25  20 to 25 m  meet at 0.19
      Up    Down         0.49    0.51  49 to 52 m  meet at 0.49
      Down  Sweeper      0.75    0.81  20 to 25 m  meet at 0.75

      Revised plan, in minutes:
      Mark  Job      Priority  Delay  Start  Finish  Waits for
      A     Up          fixed      0      0       1
      B     Down        fixed      0      0       1
      C     Sweeper         1      1      1       4  Up, Down

      Clashes that remain, between fixed jobs: 1
      Job  With  From min  To min  Where       What happens
      Up   Down      0.49    0.51  49 to 52 m  meet at 0.49

      """)
  })
}

test "a clash that remains is drawn in the revised chart, and one that's cleared isn't"
    with scenarios {
  with_tool(() => {
    revised = run_command("--width 12", input: fixed_clash).stdout
    expect revised.contains("  0 |++++##+++++|\n  1 |  C        |")
    as_planned = run_command("--width 12 --as-planned", input: fixed_clash).stdout
    expect as_planned.contains("  0 |++#+##+++++|\n  1 |  C        |")
  })
}

test "the table gives each job the letter that it has in the chart" with scenarios {
  with_tool(() => {
    jobs = List.filled_by(55, n => model.job("J{n}", 1, 1, [(0, n), (1, n)]))
    lines = run_command("", input: model.plan_text(jobs, 0)).stdout.lines()
    marks = lines
      .filter(line => line.contains("  J") and not line.starts_with("Mark"))
      .map(line => line[..1])
      .join("")
    expect marks.size == 55 and marks.ends_with("xyzABC") and lines.has("  0 |{marks}|")
  })
}

test "the chart can show the plan as it was given, at any size" with scenarios {
  with_tool(() => {
    expect not run_command("mill-road.plan").stdout.contains("##")
    as_planned = run_command("mill-road.plan --as-planned --width 30 --height 12").stdout
    expect as_planned.contains("Chart as planned:") and as_planned.contains("##")
    expect as_planned.contains("A column is 80 m and a row is 30 min.")
    expect run_command("mill-road.plan --width 9").exit_code == 2
  })
}

test "a chart has up to 72 columns and 40 rows, unless it's told otherwise" with scenarios {
  with_tool(() => {
    more = each(0, 1)
    job = model.job("A", 1, 72 + more, [(0, 0), (40 + more, 0)])
    expect run_command("", input: model.plan_text([job], 0)).stdout
      .contains("A column is {1 + more} m and a row is {1 + more} min.")
  })
}

test "a plan may have no jobs" with scenarios {
  with_tool(() => {
    expect run_command("", input: "gap 5 m") == CommandResult {
      stdout: """
        Clashes as planned: none

        Revised plan: no jobs

        Clashes that remain, between fixed jobs: none

        """,
    }
  })
}

test "a bad plan gets a message, and no schedule" with scenarios {
  with_tool(() => {
    expect run_command("x") == refusal(`"x": no such file or folder`)
    expect run_command("", input: "") == refusal(`the plan needs a line such as "gap 50 m"`)
    expect run_command("", input: mill_road.replace("120 m", "120"))
      == refusal(`line 19: expected "length METERS m"`)

    scenarios.write_file("latin-1", [u8(0xe9)])
    expect run_command("latin-1") == refusal("the plan isn't UTF-8 text")
  })
}

test "a plan can't send escape codes to the terminal" with scenarios {
  with_tool(() => {
    result = run_command("", input: mill_road.replace(each("Paving", "pause"), "\u{1b}[2J"))
    printed = result.stdout + result.stderr
    expect printed.contains("[2J") and not printed.contains("\u{1b}")
  })
}

test "a reader that goes away ends the tool with 141" with scenarios {
  with_tool(() => {
    process = start_command("mill-road.plan")
    process.close_output()
    expect process.wait_for_exit(1m) == 141
  })
}

test "a follow line that's joined to a name is refused" with scenarios {
  given = """
    gap 50 m
    job Paving
      priority 1
      length 60 m
      start 0 min at 0 m
      finish 100 min at 1000 m
    job Marking follow Paving by 60 min
      priority 2
      length 60 m
      start 0 min at 0 m
      finish 100 min at 1000 m
    """

  expect_refusal(given, "line 7: the job's name holds a follow line, which takes a line of its own")
}

test "a round line that's joined to a name is refused" with scenarios {
  given = """
    gap 50 m
    job Paving
      priority 1
      length 60 m
      start 0 min at 0 m
      finish 100 min at 1000 m
    job Marking round delay to 15 min
      priority 2
      length 60 m
      start 0 min at 0 m
      finish 100 min at 1000 m
    """

  expect_refusal(
    given,
    "line 7: the job's name holds a \"round delay\" line, which takes a line of its own",
  )
}

test "a comment that's joined to a name is refused" with scenarios {
  given = """
    gap 50 m
    job Paving # north side
      priority 1
      length 60 m
      start 0 min at 0 m
      finish 100 min at 1000 m
    """

  expect_refusal(given, "line 2: the job's name holds a comment, which takes a line of its own")
}

test "a name may hold words that only resemble another line" with scenarios {
  given = """
    gap 50 m
    job Gully #3
      priority 1
      length 60 m
      start 0 min at 0 m
      finish 100 min at 1000 m
    job Barrier fixed
      priority 2
      length 60 m
      start 0 min at 0 m
      finish 100 min at 1000 m
    job Signs to follow by hand
      priority 3
      length 60 m
      start 0 min at 0 m
      finish 100 min at 1000 m
      follow Gully #3 by 60 min
    """

  expect_report(given, 0, """
    Clashes as planned: 3
    Job            With                     From min  To min  Where        What happens
    Gully #3       Barrier fixed                0.00  100.00  0 to 1060 m  meet at 0.00
    Gully #3       Signs to follow by hand      0.00  100.00  0 to 1060 m  meet at 0.00
    Barrier fixed  Signs to follow by hand      0.00  100.00  0 to 1060 m  meet at 0.00

    Out of order as planned: 1
    Job                      Follows   Minutes too soon  Where
    Signs to follow by hand  Gully #3                66  0 to 1060 m

    Revised plan, in minutes:
    Mark  Job                      Priority  Delay  Start  Finish  Waits for
    A     Gully #3                        1      0      0     100
    B     Barrier fixed                   2     11     11     111  Gully #3
    C     Signs to follow by hand         3     66     66     166  Gully #3

    Clashes that remain, between fixed jobs: none

    Fixed jobs that remain out of order: none

    Revised chart:
         0         400       800 m
    min .|---------|---------|------.
      0 |++++AAA                    |
     20 |  BBB++++AAA               |
     40 |       BBB++++AAA          |
     60 |CCCCC       BBB++++AAA     |
     80 |   CCCCCCC       BBB++++AAA|
    100 |        CCCCCCC       BBBBB|
    120 |             CCCCCCC       |
    140 |                  CCCCCCC  |
    160 |                       CCCC|
    180 '---------------------------'
    A column is 40 m and a row is 20 min.
    # is a clash. + is crews that share a cell, but don't clash there.

    """)
}

test "a name with a comma is quoted where a job waits for it, and nowhere else" with scenarios {
  given = """
    gap 50 m
    job Drainage, north
      priority 1
      length 60 m
      start 0 min at 0 m
      finish 100 min at 1000 m
    job Paving
      priority 2
      length 60 m
      start 0 min at 0 m
      finish 100 min at 1000 m
      follow Drainage, north by 30 min
    """

  expect_report(given, 0, """
    Clashes as planned: 1
    Job              With    From min  To min  Where        What happens
    Drainage, north  Paving      0.00  100.00  0 to 1060 m  meet at 0.00

    Out of order as planned: 1
    Job     Follows          Minutes too soon  Where
    Paving  Drainage, north                36  0 to 1060 m

    Revised plan, in minutes:
    Mark  Job              Priority  Delay  Start  Finish  Waits for
    A     Drainage, north         1      0      0     100
    B     Paving                  2     36     36     136  "Drainage, north"

    Clashes that remain, between fixed jobs: none

    Fixed jobs that remain out of order: none

    Revised chart:
         0         400       800 m
    min .|---------|---------|------.
      0 |AAAAAA                     |
     15 |   AAAAAA                  |
     30 |BBBB   AAAAAA              |
     45 |  BBBBBB   AAAAAA          |
     60 |      BBBBBB   AAAAAA      |
     75 |         BBBBBB   AAAAAA   |
     90 |             BBBBBB   AAAAA|
    105 |                 BBBBBB    |
    120 |                     BBBBBB|
    135 |                        BBB|
    150 '---------------------------'
    A column is 40 m and a row is 15 min.
    # is a clash. + is crews that share a cell, but don't clash there.

    """)
}

test "a quoted name has its own quotes doubled, and one further in needs no quoting"
    with scenarios {
  given = """
    gap 0 m
    job 12" main
      fixed
      length 100 m
      start 0 min at 0 m
      finish 60 min at 0 m
    job "Old" bridge
      fixed
      length 100 m
      start 0 min at 100 m
      finish 60 min at 100 m
    job 6", 9" pipes
      fixed
      length 100 m
      start 0 min at 200 m
      finish 60 min at 200 m
    job Paving
      priority 1
      length 300 m
      start 0 min at 0 m
      finish 30 min at 0 m
    """

  expect_report(given, 0, """
    Clashes as planned: 3
    Job           With    From min  To min  Where         What happens
    12" main      Paving      0.00   30.00  0 to 100 m    meet at 0.00
    "Old" bridge  Paving      0.00   30.00  100 to 200 m  meet at 0.00
    6", 9" pipes  Paving      0.00   30.00  200 to 300 m  meet at 0.00

    Revised plan, in minutes:
    Mark  Job           Priority  Delay  Start  Finish  Waits for
    A     12" main         fixed      0      0      60
    B     "Old" bridge     fixed      0      0      60
    C     6", 9" pipes     fixed      0      0      60
    D     Paving               1     60     60      90  12" main, \"\"\"Old"" bridge", "6"", 9"" pipes"

    Clashes that remain, between fixed jobs: none

    Revised chart:
         0         100       200 m
    min .|---------|---------|---------.
      0 |AAAAAAAAAABBBBBBBBBBCCCCCCCCCC|
     10 |AAAAAAAAAABBBBBBBBBBCCCCCCCCCC|
     20 |AAAAAAAAAABBBBBBBBBBCCCCCCCCCC|
     30 |AAAAAAAAAABBBBBBBBBBCCCCCCCCCC|
     40 |AAAAAAAAAABBBBBBBBBBCCCCCCCCCC|
     50 |AAAAAAAAAABBBBBBBBBBCCCCCCCCCC|
     60 |DDDDDDDDDDDDDDDDDDDDDDDDDDDDDD|
     70 |DDDDDDDDDDDDDDDDDDDDDDDDDDDDDD|
     80 |DDDDDDDDDDDDDDDDDDDDDDDDDDDDDD|
     90 '------------------------------'
    A column is 10 m and a row is 10 min.
    # is a clash. + is crews that share a cell, but don't clash there.

    """)
}

test "a name that's only a blank Braille pattern is refused" with scenarios {
  given = """
    gap 50 m
    job \u{2800}
      fixed
      length 60 m
      start 0 min at 0 m
      finish 100 min at 1000 m
    """

  expect_refusal(given, `line 2: expected "job NAME"`)
}

test "a name can't be used again with a blank Braille pattern for its space" with scenarios {
  given = """
    gap 50 m
    job Gas main
      fixed
      length 60 m
      start 0 min at 0 m
      finish 100 min at 0 m
    job Gas\u{2800}main
      fixed
      length 60 m
      start 0 min at 500 m
      finish 100 min at 500 m
    """

  expect_refusal(given, "line 7: there's already a job called \"Gas\u{2800}main\"")
}
