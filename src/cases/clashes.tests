// Whole plans in which fixed jobs clash.

import server/scenarios { CommandResult, run_command }
import ../main { expect_report, with_tool }

// The two fixed crews pass between minutes 0 and 1.
const fixed_clash = """
  gap 0 m
  job Sweeper
    priority 1
    length 5 m
    start 0 min at 20 m
    finish 3 min at 20 m
  job Up
    fixed
    length 1 m
    start 0 min at 0 m
    finish 1 min at 100 m
  job Down
    fixed
    length 1 m
    start 0 min at 100 m
    finish 1 min at 0 m
  """

test "a clash between fixed jobs is reported, and the other jobs are still planned" with scenarios {
  with_tool(() => {
    result = run_command("", input: fixed_clash)
    expect result.exit_code == 1
    expect result.stdout.starts_with("""
      Clashes as planned: 3
      Job   With     From min  To min  Where       What happens
      Up    Sweeper      0.19    0.25  20 to 25 m  meet at 0.19
      Up    Down         0.49    0.51  49 to 52 m  meet at 0.49
      Down  Sweeper      0.75    0.81  20 to 25 m  meet at 0.75

      Revised plan, in minutes:
      Mark  Job      Priority  Delay  Start  Finish  Waits for
      A     Up          fixed      0      0       1
      B     Down        fixed      0      0       1
      C     Sweeper         1      1      1       4  Up, Down

      Clashes that remain, between fixed jobs: 1
      Job  With  From min  To min  Where       What happens
      Up   Down      0.49    0.51  49 to 52 m  meet at 0.49

      """)
  })
}

test "a clash that remains is drawn in the revised chart, and one that's cleared isn't"
    with scenarios {
  with_tool(() => {
    revised = run_command("--width 12", input: fixed_clash).stdout
    expect revised.contains("  0 |++++##+++++|\n  1 |  C        |")
    as_planned = run_command("--width 12 --as-planned", input: fixed_clash).stdout
    expect as_planned.contains("  0 |++#+##+++++|\n  1 |  C        |")
  })
}

test "the chart as planned shows every clash, and the tables still give the delays" with scenarios {
  given = """
    gap 0 m
    job Sweeping
      priority 1
      length 10 m
      start 0 min at 200 m
      finish 4 min at 200 m
    job Gritter north
      fixed
      length 5 m
      start 0 min at 0 m
      finish 4 min at 290 m
    job Gritter south
      fixed
      length 5 m
      start 1 min at 290 m
      finish 4 min at 0 m
    """

  stdout = """
    Clashes as planned: 3
    Job            With           From min  To min  Where         What happens
    Gritter south  Sweeping           1.82    1.99  200 to 210 m  meet at 1.82
    Gritter north  Gritter south      2.25    2.32  163 to 174 m  meet at 2.25
    Gritter north  Sweeping           2.68    2.90  200 to 210 m  meet at 2.68

    Revised plan, in minutes:
    Mark  Job            Priority  Delay  Start  Finish  Waits for
    A     Gritter north     fixed      0      0       4
    B     Gritter south     fixed      0      1       4
    C     Sweeping              1      3      3       7  Gritter north

    Clashes that remain, between fixed jobs: 1
    Job            With           From min  To min  Where         What happens
    Gritter north  Gritter south      2.25    2.32  163 to 174 m  meet at 2.25

    Chart as planned:
         0         100       200 m
    min .|---------|---------|---------.
      0 |AAAAAAAA            C         |
      1 |       AAAAAAAA    B#BBBBBBBBB|
      2 |         BBBBB++##++#AA       |
      3 |BBBBBBBBBBB         CAAAAAAAAA|
      4 '------------------------------'
    A column is 10 m and a row is 1 min.
    # is a clash. + is crews that share a cell, but don't clash there.

    """

  with_tool(() => {
    scenarios.write_file("road.plan", given)
    expect run_command("--as-planned --width 30 --height 10 road.plan")
      == CommandResult { exit_code: 1, stdout }
  })
}

test "a place may have no length, and a clash and a broken line may both remain" with scenarios {
  given = """
    gap 1 m
    job Gas main
      fixed
      length 10 m
      start 0 min at 0 m
      finish 5 min at 0 m
    job Water main
      fixed
      length 10 m
      start 2 min at 10 m
      finish 8 min at 10 m
    job Inspection
      fixed
      length 10 m
      start 6 min at 19 m
      finish 10 min at 19 m
      follow Water main by 0 min
    """

  expect_report(given, 1, """
    Clashes as planned: 2
    Job         With        From min  To min  Where       What happens
    Gas main    Water main      2.00    5.00  10 to 10 m  too close
    Water main  Inspection      6.00    8.00  19 to 20 m  meet at 6.00

    Out of order as planned: 1
    Job         Follows     Minutes too soon  Where
    Inspection  Water main                 2  19 to 20 m

    Revised plan, in minutes:
    Mark  Job         Priority  Delay  Start  Finish  Waits for
    A     Gas main       fixed      0      0       5
    B     Water main     fixed      0      2       8
    C     Inspection     fixed      0      6      10

    Clashes that remain, between fixed jobs: 2
    Job         With        From min  To min  Where       What happens
    Gas main    Water main      2.00    5.00  10 to 10 m  too close
    Water main  Inspection      6.00    8.00  19 to 20 m  meet at 6.00

    Fixed jobs that remain out of order: 1
    Job         Follows     Minutes too soon  Where
    Inspection  Water main                 2  19 to 20 m

    Revised chart:
         0         10        20 m
    min .|---------|---------|--------.
      0 |AAAAAAAAAA                   |
      1 |AAAAAAAAAA                   |
      2 |AAAAAAAAAA#BBBBBBBBB         |
      3 |AAAAAAAAAA#BBBBBBBBB         |
      4 |AAAAAAAAAA#BBBBBBBBB         |
      5 |          BBBBBBBBBB         |
      6 |          BBBBBBBBB#CCCCCCCCC|
      7 |          BBBBBBBBB#CCCCCCCCC|
      8 |                   CCCCCCCCCC|
      9 |                   CCCCCCCCCC|
     10 '-----------------------------'
    A column is 1 m and a row is 1 min.
    # is a clash. + is crews that share a cell, but don't clash there.

    """)
}
