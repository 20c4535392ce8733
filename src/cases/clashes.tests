// Whole plans in which fixed jobs clash.

import server/scenarios { run_command }
import ../main { with_tool }

// The two fixed crews pass between minutes 0 and 1.
const fixed_clash = """
  gap 0 m
  job Sweeper
    priority 1
    length 5 m
    start 0 min at 20 m
    finish 3 min at 20 m
  job Up
    fixed
    length 1 m
    start 0 min at 0 m
    finish 1 min at 100 m
  job Down
    fixed
    length 1 m
    start 0 min at 100 m
    finish 1 min at 0 m
  """

test "a clash between fixed jobs is reported, and the other jobs are still planned" with scenarios {
  with_tool(() => {
    result = run_command("", input: fixed_clash)
    expect result.exit_code == 1
    expect result.stdout.starts_with("""
      Clashes as planned: 3
      Job   With     From min  To min  Where       What happens
      Up    Sweeper      0.19    0.25  20 to 25 m  meet at 0.19
      Up    Down         0.49    0.51  49 to 52 m  meet at 0.49
      Down  Sweeper      0.75    0.81  20 to 25 m  meet at 0.75

      Revised plan, in minutes:
      Mark  Job      Priority  Delay  Start  Finish  Waits for
      A     Up          fixed      0      0       1
      B     Down        fixed      0      0       1
      C     Sweeper         1      1      1       4  Up, Down

      Clashes that remain, between fixed jobs: 1
      Job  With  From min  To min  Where       What happens
      Up   Down      0.49    0.51  49 to 52 m  meet at 0.49

      """)
  })
}

test "a clash that remains is drawn in the revised chart, and one that's cleared isn't"
    with scenarios {
  with_tool(() => {
    revised = run_command("--width 12", input: fixed_clash).stdout
    expect revised.contains("  0 |++++##+++++|\n  1 |  C        |")
    as_planned = run_command("--width 12 --as-planned", input: fixed_clash).stdout
    expect as_planned.contains("  0 |++#+##+++++|\n  1 |  C        |")
  })
}
