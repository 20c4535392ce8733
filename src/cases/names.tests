// Whole plans that try which names are allowed, and how they're printed.

import server/scenarios
import ../main { expect_refusal, expect_report }

test "a follow line that's joined to a name is refused" with scenarios {
  given = """
    gap 50 m
    job Paving
      priority 1
      length 60 m
      start 0 min at 0 m
      finish 100 min at 1000 m
    job Marking follow Paving by 60 min
      priority 2
      length 60 m
      start 0 min at 0 m
      finish 100 min at 1000 m
    """

  expect_refusal(given, "line 7: the job's name holds a follow line, which takes a line of its own")
}

test "a round line that's joined to a name is refused" with scenarios {
  given = """
    gap 50 m
    job Paving
      priority 1
      length 60 m
      start 0 min at 0 m
      finish 100 min at 1000 m
    job Marking round delay to 15 min
      priority 2
      length 60 m
      start 0 min at 0 m
      finish 100 min at 1000 m
    """

  expect_refusal(
    given,
    "line 7: the job's name holds a \"round delay\" line, which takes a line of its own",
  )
}

test "a comment that's joined to a name is refused" with scenarios {
  given = """
    gap 50 m
    job Paving # north side
      priority 1
      length 60 m
      start 0 min at 0 m
      finish 100 min at 1000 m
    """

  expect_refusal(given, "line 2: the job's name holds a comment, which takes a line of its own")
}

test "a name may hold words that only resemble another line" with scenarios {
  given = """
    gap 50 m
    job Gully #3
      priority 1
      length 60 m
      start 0 min at 0 m
      finish 100 min at 1000 m
    job Barrier fixed
      priority 2
      length 60 m
      start 0 min at 0 m
      finish 100 min at 1000 m
    job Signs to follow by hand
      priority 3
      length 60 m
      start 0 min at 0 m
      finish 100 min at 1000 m
      follow Gully #3 by 60 min
    """

  expect_report(given, 0, """
    Clashes as planned: 3
    Job            With                     From min  To min  Where        What happens
    Gully #3       Barrier fixed                0.00  100.00  0 to 1060 m  meet at 0.00
    Gully #3       Signs to follow by hand      0.00  100.00  0 to 1060 m  meet at 0.00
    Barrier fixed  Signs to follow by hand      0.00  100.00  0 to 1060 m  meet at 0.00

    Out of order as planned: 1
    Job                      Follows   Minutes too soon  Where
    Signs to follow by hand  Gully #3                66  0 to 1060 m

    Revised plan, in minutes:
    Mark  Job                      Priority  Delay  Start  Finish  Waits for
    A     Gully #3                        1      0      0     100
    B     Barrier fixed                   2     11     11     111  Gully #3
    C     Signs to follow by hand         3     66     66     166  Gully #3

    Clashes that remain, between fixed jobs: none

    Fixed jobs that remain out of order: none

    Revised chart:
         0         400       800 m
    min .|---------|---------|------.
      0 |++++AAA                    |
     20 |  BBB++++AAA               |
     40 |       BBB++++AAA          |
     60 |CCCCC       BBB++++AAA     |
     80 |   CCCCCCC       BBB++++AAA|
    100 |        CCCCCCC       BBBBB|
    120 |             CCCCCCC       |
    140 |                  CCCCCCC  |
    160 |                       CCCC|
    180 '---------------------------'
    A column is 40 m and a row is 20 min.
    # is a clash. + is crews that share a cell, but don't clash there.

    """)
}

test "a line that's joined with no space at all stays part of the name" with scenarios {
  given = """
    gap 50 m
    job Paving
      priority 1
      length 60 m
      start 0 min at 0 m
      finish 100 min at 1000 m
    job Markingfollow Paving by 60 min
      priority 2
      length 60 m
      start 0 min at 0 m
      finish 100 min at 1000 m
    """

  expect_report(given, 0, """
    Clashes as planned: 1
    Job     With                            From min  To min  Where        What happens
    Paving  Markingfollow Paving by 60 min      0.00  100.00  0 to 1060 m  meet at 0.00

    Revised plan, in minutes:
    Mark  Job                             Priority  Delay  Start  Finish  Waits for
    A     Paving                                 1      0      0     100
    B     Markingfollow Paving by 60 min         2     11     11     111  Paving

    Clashes that remain, between fixed jobs: none

    Revised chart:
         0         400       800 m
    min .|---------|---------|------.
      0 |+++AAA                     |
     15 | BB++++AA                  |
     30 |    BBB+++AAA              |
     45 |        BBB+++AAA          |
     60 |            BBB+++AAA      |
     75 |                BB++++AA   |
     90 |                   BBB+++AA|
    105 |                       BBBB|
    120 '---------------------------'
    A column is 40 m and a row is 15 min.
    # is a clash. + is crews that share a cell, but don't clash there.

    """)
}

test "a name with a comma is quoted where a job waits for it, and nowhere else" with scenarios {
  given = """
    gap 50 m
    job Drainage, north
      priority 1
      length 60 m
      start 0 min at 0 m
      finish 100 min at 1000 m
    job Paving
      priority 2
      length 60 m
      start 0 min at 0 m
      finish 100 min at 1000 m
      follow Drainage, north by 30 min
    """

  expect_report(given, 0, """
    Clashes as planned: 1
    Job              With    From min  To min  Where        What happens
    Drainage, north  Paving      0.00  100.00  0 to 1060 m  meet at 0.00

    Out of order as planned: 1
    Job     Follows          Minutes too soon  Where
    Paving  Drainage, north                36  0 to 1060 m

    Revised plan, in minutes:
    Mark  Job              Priority  Delay  Start  Finish  Waits for
    A     Drainage, north         1      0      0     100
    B     Paving                  2     36     36     136  "Drainage, north"

    Clashes that remain, between fixed jobs: none

    Fixed jobs that remain out of order: none

    Revised chart:
         0         400       800 m
    min .|---------|---------|------.
      0 |AAAAAA                     |
     15 |   AAAAAA                  |
     30 |BBBB   AAAAAA              |
     45 |  BBBBBB   AAAAAA          |
     60 |      BBBBBB   AAAAAA      |
     75 |         BBBBBB   AAAAAA   |
     90 |             BBBBBB   AAAAA|
    105 |                 BBBBBB    |
    120 |                     BBBBBB|
    135 |                        BBB|
    150 '---------------------------'
    A column is 40 m and a row is 15 min.
    # is a clash. + is crews that share a cell, but don't clash there.

    """)
}

test "a quoted name has its own quotes doubled, and one further in needs no quoting"
    with scenarios {
  given = """
    gap 0 m
    job 12" main
      fixed
      length 100 m
      start 0 min at 0 m
      finish 60 min at 0 m
    job "Old" bridge
      fixed
      length 100 m
      start 0 min at 100 m
      finish 60 min at 100 m
    job 6", 9" pipes
      fixed
      length 100 m
      start 0 min at 200 m
      finish 60 min at 200 m
    job Paving
      priority 1
      length 300 m
      start 0 min at 0 m
      finish 30 min at 0 m
    """

  expect_report(given, 0, """
    Clashes as planned: 3
    Job           With    From min  To min  Where         What happens
    12" main      Paving      0.00   30.00  0 to 100 m    meet at 0.00
    "Old" bridge  Paving      0.00   30.00  100 to 200 m  meet at 0.00
    6", 9" pipes  Paving      0.00   30.00  200 to 300 m  meet at 0.00

    Revised plan, in minutes:
    Mark  Job           Priority  Delay  Start  Finish  Waits for
    A     12" main         fixed      0      0      60
    B     "Old" bridge     fixed      0      0      60
    C     6", 9" pipes     fixed      0      0      60
    D     Paving               1     60     60      90  12" main, \"\"\"Old"" bridge", "6"", 9"" pipes"

    Clashes that remain, between fixed jobs: none

    Revised chart:
         0         100       200 m
    min .|---------|---------|---------.
      0 |AAAAAAAAAABBBBBBBBBBCCCCCCCCCC|
     10 |AAAAAAAAAABBBBBBBBBBCCCCCCCCCC|
     20 |AAAAAAAAAABBBBBBBBBBCCCCCCCCCC|
     30 |AAAAAAAAAABBBBBBBBBBCCCCCCCCCC|
     40 |AAAAAAAAAABBBBBBBBBBCCCCCCCCCC|
     50 |AAAAAAAAAABBBBBBBBBBCCCCCCCCCC|
     60 |DDDDDDDDDDDDDDDDDDDDDDDDDDDDDD|
     70 |DDDDDDDDDDDDDDDDDDDDDDDDDDDDDD|
     80 |DDDDDDDDDDDDDDDDDDDDDDDDDDDDDD|
     90 '------------------------------'
    A column is 10 m and a row is 10 min.
    # is a clash. + is crews that share a cell, but don't clash there.

    """)
}

test "a name that's only a blank Braille pattern is refused" with scenarios {
  given = """
    gap 50 m
    job \u{2800}
      fixed
      length 60 m
      start 0 min at 0 m
      finish 100 min at 1000 m
    """

  expect_refusal(given, `line 2: expected "job NAME"`)
}

test "a name can't be used again with a blank Braille pattern for its space" with scenarios {
  given = """
    gap 50 m
    job Gas main
      fixed
      length 60 m
      start 0 min at 0 m
      finish 100 min at 0 m
    job Gas\u{2800}main
      fixed
      length 60 m
      start 0 min at 500 m
      finish 100 min at 500 m
    """

  expect_refusal(given, "line 7: there's already a job called \"Gas\u{2800}main\"")
}

test "a leader is found by how its name looks, in a file from Windows" with scenarios {
  given = """
    gap 20 m
    job Marking
      priority 2
      length 10 m
      follow Cafe\u{301}\u{a0}corner by 30 min
      start 0 min at 0 m
      finish 20 min at 200 m
    job Caf\u{e9} corner
      priority 1
      length 50 m
      start 0 min at 0 m
      finish 60 min at 200 m

    """

  expect_report("\u{feff}" + given.replace("\n", "\r\n"), 0, """
    Clashes as planned: 1
    Job          With     From min  To min  Where      What happens
    Café corner  Marking      0.00   10.50  0 to 85 m  meet at 0.00

    Out of order as planned: 1
    Job      Follows      Minutes too soon  Where
    Marking  Café corner                71  0 to 210 m

    Revised plan, in minutes:
    Mark  Job          Priority  Delay  Start  Finish  Waits for
    A     Café corner         1      0      0      60
    B     Marking             2     71     71      91  Café corner

    Clashes that remain, between fixed jobs: none

    Fixed jobs that remain out of order: none

    Revised chart:
         0         100       200 m
    min .|---------|---------|----.
      0 |AAAAAAAAA                |
     10 |   AAAAAAAAA             |
     20 |      AAAAAAAAA          |
     30 |          AAAAAAAAA      |
     40 |             AAAAAAAAA   |
     50 |                AAAAAAAAA|
     60 |                         |
     70 |BBBBBBBBBB               |
     80 |         BBBBBBBBBBB     |
     90 |                   BB    |
    100 '-------------------------'
    A column is 10 m and a row is 10 min.
    # is a clash. + is crews that share a cell, but don't clash there.

    """)
}
