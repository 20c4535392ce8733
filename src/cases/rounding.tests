// Whole plans with "round delay" lines.

import server/scenarios
import ../main { expect_refusal, expect_report }

test "a delay is rounded up to a quarter hour" with scenarios {
  given = """
    gap 50 m
    job Gas main
      fixed
      length 80 m
      start 60 min at 1500 m
      finish 200 min at 1500 m
    job Drainage
      priority 1
      round delay to 15 min
      length 60 m
      start 0 min at 0 m
      pause 120 to 150 min at 1000 m
      finish 270 min at 2000 m
    """

  expect_report(given, 0, """
    Clashes as planned: 1
    Job       With      From min  To min  Where           What happens
    Gas main  Drainage    196.80  200.00  1477 to 1500 m  too close

    Revised plan, in minutes:
    Mark  Job       Priority  Delay  Start  Finish  Waits for
    A     Gas main     fixed      0     60     200
    B     Drainage         1     15     15     285  Gas main

    Clashes that remain, between fixed jobs: none

    Revised chart:
         0         800       1600 m
    min .|---------|---------|-----.
      0 |BBB                       |
     30 | BBBBB                    |
     60 |    BBBBB         AA      |
     90 |       BBBBB      AA      |
    120 |          BBBB    AA      |
    150 |            BBB   AA      |
    180 |              BBBBAA      |
    210 |                 BBBBB    |
    240 |                    BBBBB |
    270 |                       BBB|
    300 '--------------------------'
    A column is 80 m and a row is 30 min.
    # is a clash. + is crews that share a cell, but don't clash there.

    """)
}

test "crews that are delayed by whole days keep their hours" with scenarios {
  given = """
    # Minute 0 is 7:00.
    gap 50 m
    job Drainage
      priority 1
      round delay to 1440 min
      length 60 m
      start 0 min at 0 m
      pause 480 to 1440 min at 1500 m
      finish 1920 min at 3000 m
    job Paving
      round delay to 1440 min
      priority 2
      follow Drainage by 120 min
      length 120 m
      start 60 min at 0 m
      pause 480 to 1440 min at 2000 m
      finish 1680 min at 3000 m
    job Marking
      priority 3
      follow Paving by 240 min
      length 30 m
      start 120 min at 0 m
      finish 240 min at 3000 m
      round delay to 1440 min
    """

  expect_report(given, 0, """
    Clashes as planned: 3
    Job       With     From min  To min  Where         What happens
    Drainage  Paving      70.69  241.75  220 to 816 m  meet at 101.23
    Paving    Marking    130.16  142.52  334 to 513 m  meet at 132.63
    Drainage  Marking    133.48  142.18  417 to 505 m  meet at 135.77

    Out of order as planned: 2
    Job      Follows   Minutes too soon  Where
    Paving   Drainage              1279  0 to 3060 m
    Marking  Paving                1682  0 to 3030 m

    Revised plan, in minutes:
    Mark  Job       Priority  Delay  Start  Finish  Waits for
    A     Drainage         1      0      0    1920
    B     Paving           2   1440   1500    3120  Drainage
    C     Marking          3   4320   4440    4560  Paving

    Clashes that remain, between fixed jobs: none

    Fixed jobs that remain out of order: none

    Revised chart:
          0         1500      3000 m
     min .|---------|---------|.
       0 |AAAAAAAAAAA          |
     500 |          A          |
    1000 |          AA         |
    1500 |BBBBBBBBBBB++++AAAAAA|
    2000 |             BB      |
    2500 |             BBBBB   |
    3000 |                BBBBB|
    3500 |                     |
    4000 |CCCCCCCCCCC          |
    4500 |          CCCCCCCCCCC|
    5000 '---------------------'
    A column is 150 m and a row is 500 min.
    # is a clash. + is crews that share a cell, but don't clash there.

    """)
}

test "it's the delay that's rounded, and not the start" with scenarios {
  given = """
    gap 10 m
    job Survey
      fixed
      length 300 m
      start 0 min at 0 m
      finish 67 min at 0 m
    job Gully
      priority 1
      round delay to 30 min
      length 20 m
      start 7 min at 0 m
      finish 27 min at 0 m
    job Signs
      priority 1
      round delay to 30 min
      length 20 m
      start 6 min at 200 m
      finish 26 min at 200 m
    """

  expect_report(given, 0, """
    Clashes as planned: 2
    Job     With   From min  To min  Where         What happens
    Survey  Signs      6.00   26.00  200 to 220 m  meet at 6.00
    Survey  Gully      7.00   27.00  0 to 20 m     meet at 7.00

    Revised plan, in minutes:
    Mark  Job     Priority  Delay  Start  Finish  Waits for
    A     Survey     fixed      0      0      67
    B     Gully          1     60     67      87  Survey
    C     Signs          1     90     96     116  Survey

    Clashes that remain, between fixed jobs: none

    Revised chart:
         0         100       200 m
    min .|---------|---------|---------.
      0 |AAAAAAAAAAAAAAAAAAAAAAAAAAAAAA|
     15 |AAAAAAAAAAAAAAAAAAAAAAAAAAAAAA|
     30 |AAAAAAAAAAAAAAAAAAAAAAAAAAAAAA|
     45 |AAAAAAAAAAAAAAAAAAAAAAAAAAAAAA|
     60 |++AAAAAAAAAAAAAAAAAAAAAAAAAAAA|
     75 |BB                            |
     90 |                    CC        |
    105 |                    CC        |
    120 '------------------------------'
    A column is 10 m and a row is 15 min.
    # is a clash. + is crews that share a cell, but don't clash there.

    """)
}

test "later jobs go by the rounded delay, and may use the time that it leaves free" with scenarios {
  given = """
    gap 10 m
    job Survey
      fixed
      length 100 m
      start 0 min at 0 m
      finish 10 min at 0 m
    job Patching
      priority 1
      round delay to 60 min
      length 100 m
      start 0 min at 0 m
      finish 40 min at 0 m
    job Sweeping
      priority 2
      length 100 m
      start 0 min at 0 m
      finish 50 min at 0 m
    job Signs
      priority 3
      length 100 m
      start 70 min at 0 m
      finish 80 min at 0 m
    """

  expect_report(given, 0, """
    Clashes as planned: 3
    Job       With      From min  To min  Where       What happens
    Survey    Patching      0.00   10.00  0 to 100 m  meet at 0.00
    Survey    Sweeping      0.00   10.00  0 to 100 m  meet at 0.00
    Patching  Sweeping      0.00   40.00  0 to 100 m  meet at 0.00

    Revised plan, in minutes:
    Mark  Job       Priority  Delay  Start  Finish  Waits for
    A     Survey       fixed      0      0      10
    B     Patching         1     60     60     100  Survey
    C     Sweeping         2     10     10      60  Survey
    D     Signs            3     30    100     110  Patching

    Clashes that remain, between fixed jobs: none

    Revised chart:
         0         40        80 m
    min .|---------|---------|----.
      0 |+++++++++++++++++++++++++|
     15 |CCCCCCCCCCCCCCCCCCCCCCCCC|
     30 |CCCCCCCCCCCCCCCCCCCCCCCCC|
     45 |CCCCCCCCCCCCCCCCCCCCCCCCC|
     60 |BBBBBBBBBBBBBBBBBBBBBBBBB|
     75 |BBBBBBBBBBBBBBBBBBBBBBBBB|
     90 |+++++++++++++++++++++++++|
    105 |DDDDDDDDDDDDDDDDDDDDDDDDD|
    120 '-------------------------'
    A column is 4 m and a row is 15 min.
    # is a clash. + is crews that share a cell, but don't clash there.

    """)
}

test "a job that would clash at the next multiple goes on to the first that's clear"
    with scenarios {
  given = """
    gap 10 m
    job Gas main
      fixed
      length 100 m
      start 0 min at 0 m
      finish 10 min at 0 m
    job Survey
      fixed
      length 100 m
      start 60 min at 0 m
      finish 70 min at 0 m
    job Patching
      priority 1
      length 100 m
      start 0 min at 0 m
      finish 10 min at 0 m
      round delay to 60 min
    """

  expect_report(given, 0, """
    Clashes as planned: 1
    Job       With      From min  To min  Where       What happens
    Gas main  Patching      0.00   10.00  0 to 100 m  meet at 0.00

    Revised plan, in minutes:
    Mark  Job       Priority  Delay  Start  Finish  Waits for
    A     Gas main     fixed      0      0      10
    B     Survey       fixed      0     60      70
    C     Patching         1    120    120     130  Survey

    Clashes that remain, between fixed jobs: none

    Revised chart:
         0         40        80 m
    min .|---------|---------|----.
      0 |AAAAAAAAAAAAAAAAAAAAAAAAA|
     15 |                         |
     30 |                         |
     45 |                         |
     60 |BBBBBBBBBBBBBBBBBBBBBBBBB|
     75 |                         |
     90 |                         |
    105 |                         |
    120 |CCCCCCCCCCCCCCCCCCCCCCCCC|
    135 '-------------------------'
    A column is 4 m and a row is 15 min.
    # is a clash. + is crews that share a cell, but don't clash there.

    """)
}

test "a rounded job waits for what's in its way one multiple sooner" with scenarios {
  given = """
    gap 10 m
    job Gas main
      fixed
      length 50 m
      start 0 min at 0 m
      finish 40 min at 0 m
    job Water main
      fixed
      length 50 m
      start 0 min at 100 m
      finish 50 min at 100 m
    job Survey
      fixed
      length 50 m
      start 0 min at 200 m
      finish 20 min at 200 m
    job Patching
      priority 1
      round delay to 30 min
      length 250 m
      start 0 min at 0 m
      finish 20 min at 0 m
    """

  expect_report(given, 0, """
    Clashes as planned: 3
    Job         With      From min  To min  Where         What happens
    Gas main    Patching      0.00   20.00  0 to 50 m     meet at 0.00
    Water main  Patching      0.00   20.00  100 to 150 m  meet at 0.00
    Survey      Patching      0.00   20.00  200 to 250 m  meet at 0.00

    Revised plan, in minutes:
    Mark  Job         Priority  Delay  Start  Finish  Waits for
    A     Gas main       fixed      0      0      40
    B     Water main     fixed      0      0      50
    C     Survey         fixed      0      0      20
    D     Patching           1     60     60      80  Gas main, Water main

    Clashes that remain, between fixed jobs: none

    Revised chart:
         0         100       200 m
    min .|---------|---------|----.
      0 |AAAAA     BBBBB     CCCCC|
      8 |AAAAA     BBBBB     CCCCC|
     16 |AAAAA     BBBBB     CCCCC|
     24 |AAAAA     BBBBB          |
     32 |AAAAA     BBBBB          |
     40 |          BBBBB          |
     48 |          BBBBB          |
     56 |DDDDDDDDDDDDDDDDDDDDDDDDD|
     64 |DDDDDDDDDDDDDDDDDDDDDDDDD|
     72 |DDDDDDDDDDDDDDDDDDDDDDDDD|
     80 '-------------------------'
    A column is 10 m and a row is 8 min.
    # is a clash. + is crews that share a cell, but don't clash there.

    """)
}

test "rounding doesn't move a fixed job, but may leave it out of order" with scenarios {
  given = """
    gap 10 m
    job Paving
      priority 1
      round delay to 60 min
      length 100 m
      start 0 min at 0 m
      finish 30 min at 0 m
    job Survey
      fixed
      length 100 m
      start 0 min at 0 m
      finish 10 min at 0 m
    job Inspection
      round delay to 60 min
      fixed
      follow Paving by 20 min
      length 50 m
      start 100 min at 0 m
      finish 115 min at 0 m
    """

  expect_report(given, 1, """
    Clashes as planned: 1
    Job     With    From min  To min  Where       What happens
    Survey  Paving      0.00   10.00  0 to 100 m  meet at 0.00

    Out of order as planned: none

    Revised plan, in minutes:
    Mark  Job         Priority  Delay  Start  Finish  Waits for
    A     Survey         fixed      0      0      10
    B     Inspection     fixed      0    100     115
    C     Paving             1     60     60      90  Survey

    Clashes that remain, between fixed jobs: none

    Fixed jobs that remain out of order: 1
    Job         Follows  Minutes too soon  Where
    Inspection  Paving                 10  0 to 50 m

    Revised chart:
         0         40        80 m
    min .|---------|---------|----.
      0 |AAAAAAAAAAAAAAAAAAAAAAAAA|
     15 |                         |
     30 |                         |
     45 |                         |
     60 |CCCCCCCCCCCCCCCCCCCCCCCCC|
     75 |CCCCCCCCCCCCCCCCCCCCCCCCC|
     90 |BBBBBBBBBBBBB            |
    105 |BBBBBBBBBBBBB            |
    120 '-------------------------'
    A column is 4 m and a row is 15 min.
    # is a clash. + is crews that share a cell, but don't clash there.

    """)
}

test "rounding to 0 minutes is refused" with scenarios {
  given = """
    gap 10 m
    job Paving
      priority 1
      round delay to 0 min
      length 100 m
      start 0 min at 0 m
      finish 30 min at 0 m
    """

  expect_refusal(given, `line 4: "0" isn't a whole number from 1 to 1000000000`)
}

test "a second round line is refused" with scenarios {
  given = """
    gap 10 m
    job Paving
      priority 1
      round delay to 15 min
      length 100 m
      start 0 min at 0 m
      finish 30 min at 0 m
      round delay to 15 min
    """

  expect_refusal(given, `line 8: the job's delay is already rounded`)
}
