// Whole plans in which one job follows another.

import server/scenarios
import ../main { expect_refusal, expect_report }

test "each job follows the one before, whichever way it goes" with scenarios {
  given = """
    gap 50 m
    job Gas main
      fixed
      length 80 m
      start 60 min at 1500 m
      finish 200 min at 1500 m
    job Drainage
      priority 1
      length 60 m
      start 0 min at 0 m
      pause 120 to 150 min at 1000 m
      finish 270 min at 2000 m
    job Paving
      priority 2
      length 120 m
      follow Drainage by 30 min
      start 40 min at 0 m
      finish 220 min at 2000 m
    job Marking
      priority 3
      length 30 m
      follow Paving by 60 min
      start 240 min at 2000 m
      finish 330 min at 0 m
    """

  expect_report(given, 0, """
    Clashes as planned: 4
    Job       With      From min  To min  Where           What happens
    Drainage  Paving       98.80  139.90  823 to 1060 m   meet at 116.80
    Gas main  Paving      159.70  186.70  1500 to 1580 m  meet at 164.20
    Gas main  Drainage    196.80  200.00  1477 to 1500 m  too close
    Drainage  Marking     244.58  250.80  1788 to 1900 m  meet at 246.21

    Out of order as planned: 2
    Job      Follows   Minutes too soon  Where
    Paving   Drainage                91  83 to 2060 m
    Marking  Paving                  40  1703 to 2030 m

    Revised plan, in minutes:
    Mark  Job       Priority  Delay  Start  Finish  Waits for
    A     Gas main     fixed      0     60     200
    B     Drainage         1      4      4     274  Gas main
    C     Paving           2     95    135     315  Drainage
    D     Marking          3    135    375     465  Paving

    Clashes that remain, between fixed jobs: none

    Fixed jobs that remain out of order: none

    Revised chart:
         0         800       1600 m
    min .|---------|---------|------.
      0 |BBBBBB                     |
     50 |    BBBBBBB       AA       |
    100 |CCCC      BBBB    AA       |
    150 |  CCCCCCCCC BBBBBB+A       |
    200 |         CCCCCCCC+BBBBBB   |
    250 |               CCCCCCC+++B |
    300 |                      CCCCC|
    350 |                  DDDDDDDD |
    400 |    DDDDDDDDDDDDDDD        |
    450 |DDDDD                      |
    500 '---------------------------'
    A column is 80 m and a row is 50 min.
    # is a clash. + is crews that share a cell, but don't clash there.

    """)
}

test "a follower waits though it would fit ahead, and exactly the minutes are enough"
    with scenarios {
  given = """
    # Marking would fit ahead. Studs is exactly far enough behind the paver.
    gap 20 m
    job Marking
      follow Top coat by 45 min
      priority 2
      length 10 m
      start 0 min at 0 m
      finish 50 min at 500 m
    job Top coat
      priority 1
      length 100 m
      start 100 min at 0 m
      finish 200 min at 1000 m
    job Studs
      priority 3
      length 10 m
      start 216 min at 700 m
      finish 236 min at 900 m
      follow Top coat by 45 min
    """

  expect_report(given, 0, """
    Clashes as planned: none

    Out of order as planned: 1
    Job      Follows   Minutes too soon  Where
    Marking  Top coat               146  0 to 510 m

    Revised plan, in minutes:
    Mark  Job       Priority  Delay  Start  Finish  Waits for
    A     Top coat         1      0    100     200
    B     Marking          2    146    146     196  Top coat
    C     Studs            3      0    216     236

    Clashes that remain, between fixed jobs: none

    Fixed jobs that remain out of order: none

    Revised chart:
         0         400       800 m
    min .|---------|---------|-------.
     90 |AAAA                        |
    105 | AAAAAAA                    |
    120 |     AAAAAAA                |
    135 |BB      AAAAAAA             |
    150 | BBBB       AAAAAAA         |
    165 |    BBBBB       AAAAAAA     |
    180 |        BBBBB       AAAAAAA |
    195 |            B          AAAAA|
    210 |                 CCC        |
    225 |                   CCCC     |
    240 '----------------------------'
    A column is 40 m and a row is 15 min.
    # is a clash. + is crews that share a cell, but don't clash there.

    """)
}

test "a leader's second pass counts, on the road that it goes back over" with scenarios {
  given = """
    # The roller's second pass counts, but only on the road that it goes back over.
    gap 10 m
    job Rolling
      priority 1
      length 20 m
      start 0 min at 0 m
      pause 30 to 40 min at 600 m
      finish 71 min at 300 m
    job Marking
      priority 1
      length 5 m
      follow Rolling by 10 min
      start 35 min at 0 m
      finish 105 min at 700 m
    """

  expect_report(given, 0, """
    Clashes as planned: 1
    Job      With     From min  To min  Where         What happens
    Rolling  Marking     67.18   69.48  321 to 350 m  meet at 67.69

    Out of order as planned: 1
    Job      Follows  Minutes too soon  Where
    Marking  Rolling                17  300 to 392 m

    Revised plan, in minutes:
    Mark  Job      Priority  Delay  Start  Finish  Waits for
    A     Rolling         1      0      0      71
    B     Marking         1     17     52     122  Rolling

    Clashes that remain, between fixed jobs: none

    Fixed jobs that remain out of order: none

    Revised chart:
         0         250       500 m
    min .|---------|---------|--------.
      0 |AAAAAAAAAAAAA                |
     15 |            AAAAAAAAAAAAA    |
     30 |                      AAA    |
     45 |BBBB            AAAAAAA      |
     60 |   BBBBBBB  AAAAAA           |
     75 |         BBBBBBB             |
     90 |               BBBBBBB       |
    105 |                     BBBBBBB |
    120 |                           BB|
    135 '-----------------------------'
    A column is 25 m and a row is 15 min.
    # is a clash. + is crews that share a cell, but don't clash there.

    """)
}

test "a follower that's far enough behind may then wait for another job" with scenarios {
  given = """
    # Once Marking is far enough behind, the survey is in its way.
    gap 10 m
    job Survey
      fixed
      length 20 m
      start 85 min at 200 m
      finish 130 min at 200 m
    job Paving
      priority 1
      length 50 m
      start 0 min at 0 m
      finish 40 min at 400 m
    job Marking
      priority 2
      length 10 m
      follow Paving by 60 min
      start 50 min at 0 m
      finish 70 min at 400 m
    """

  expect_report(given, 0, """
    Clashes as planned: none

    Out of order as planned: 1
    Job      Follows  Minutes too soon  Where
    Marking  Paving                 31  0 to 410 m

    Revised plan, in minutes:
    Mark  Job      Priority  Delay  Start  Finish  Waits for
    A     Survey      fixed      0     85     130
    B     Paving          1      0      0      40
    C     Marking         2     71    121     141  Survey

    Clashes that remain, between fixed jobs: none

    Fixed jobs that remain out of order: none

    Revised chart:
         0         150       300 m
    min .|---------|---------|---------.
      0 |BBBBBBBBBBBBBB                |
     15 |          BBBBBBBBBBBBBB      |
     30 |                    BBBBBBBBBB|
     45 |                              |
     60 |                              |
     75 |             AA               |
     90 |             AA               |
    105 |             AA               |
    120 |CCCCCCCCCCCCC++CCCCC          |
    135 |                  CCCCCCCCCC  |
    150 '------------------------------'
    A column is 15 m and a row is 15 min.
    # is a clash. + is crews that share a cell, but don't clash there.

    """)
}

test "a fixed job that's too soon for its delayed leader is reported, with exit code 1"
    with scenarios {
  given = """
    # The markers are booked, and the paving is held up.
    gap 10 m
    job Gas
      fixed
      length 30 m
      start 0 min at 0 m
      finish 25 min at 0 m
    job Marking
      fixed
      length 10 m
      follow Paving by 60 min
      start 130 min at 0 m
      finish 180 min at 1000 m
    job Paving
      priority 1
      length 50 m
      start 0 min at 0 m
      finish 100 min at 1000 m
    """

  expect_report(given, 1, """
    Clashes as planned: 1
    Job  With    From min  To min  Where      What happens
    Gas  Paving      0.00    4.00  0 to 30 m  meet at 0.00

    Out of order as planned: none

    Revised plan, in minutes:
    Mark  Job      Priority  Delay  Start  Finish  Waits for
    A     Gas         fixed      0      0      25
    B     Marking     fixed      0    130     180
    C     Paving          1     25     25     125  Gas

    Clashes that remain, between fixed jobs: none

    Fixed jobs that remain out of order: 1
    Job      Follows  Minutes too soon  Where
    Marking  Paving                  6  890 to 1010 m

    Revised chart:
         0         400       800 m
    min .|---------|---------|------.
      0 |A                          |
     20 |+CCCC                      |
     40 |   CCCCCCC                 |
     60 |        CCCCCCC            |
     80 |             CCCCCCC       |
    100 |                  CCCCCCC  |
    120 |BBBBBB                 CCCC|
    140 |     BBBBBBBBBBB           |
    160 |               BBBBBBBBBBB |
    180 '---------------------------'
    A column is 40 m and a row is 20 min.
    # is a clash. + is crews that share a cell, but don't clash there.

    """)
}

test "a job waits for two leaders, and each is named once" with scenarios {
  given = """
    # Marking has two leaders, and would also clash with one of them.
    gap 0 m
    job West patch
      priority 1
      length 100 m
      start 0 min at 0 m
      finish 60 min at 0 m
    job East patch
      priority 2
      length 100 m
      start 0 min at 300 m
      finish 70 min at 300 m
    job Marking
      priority 3
      length 10 m
      follow East patch by 19 min
      follow West patch by 0 min
      start 0 min at 0 m
      finish 40 min at 400 m
    """

  expect_report(given, 0, """
    Clashes as planned: 2
    Job         With     From min  To min  Where         What happens
    West patch  Marking      0.00   10.00  0 to 100 m    meet at 0.00
    East patch  Marking     29.00   40.00  300 to 400 m  meet at 29.00

    Out of order as planned: 2
    Job      Follows     Minutes too soon  Where
    Marking  West patch                60  0 to 100 m
    Marking  East patch                60  300 to 400 m

    Revised plan, in minutes:
    Mark  Job         Priority  Delay  Start  Finish  Waits for
    A     West patch         1      0      0      60
    B     East patch         2      0      0      70
    C     Marking            3     60     60     100  West patch, East patch

    Clashes that remain, between fixed jobs: none

    Fixed jobs that remain out of order: none

    Revised chart:
         0         150       300 m
    min .|---------|---------|-------.
      0 |AAAAAAA             BBBBBBB |
     10 |AAAAAAA             BBBBBBB |
     20 |AAAAAAA             BBBBBBB |
     30 |AAAAAAA             BBBBBBB |
     40 |AAAAAAA             BBBBBBB |
     50 |AAAAAAA             BBBBBBB |
     60 |CCCCCCCC            BBBBBBB |
     70 |      CCCCCCCC              |
     80 |             CCCCCCCC       |
     90 |                    CCCCCCCC|
    100 '----------------------------'
    A column is 15 m and a row is 10 min.
    # is a clash. + is crews that share a cell, but don't clash there.

    """)
}

test "a leader with a lower priority is refused" with scenarios {
  given = """
    gap 50 m
    job Paving
      priority 1
      length 120 m
      follow Drainage by 30 min
      start 400 min at 0 m
      finish 580 min at 2000 m
    job Drainage
      priority 2
      length 60 m
      start 0 min at 0 m
      finish 270 min at 2000 m
    """

  expect_refusal(given, `line 5: the leader "Drainage" needs the higher priority`)
}

test "a leader that only touches the job's road is refused" with scenarios {
  given = """
    gap 0 m
    job Paving
      priority 1
      length 100 m
      start 0 min at 0 m
      finish 60 min at 400 m
    job Marking
      priority 2
      length 10 m
      start 0 min at 500 m
      finish 30 min at 900 m
      follow Paving by 60 min
    """

  expect_refusal(given, `line 12: the job shares no road with "Paving"`)
}

test "a job that's incomplete is reported before an earlier line's unknown leader" with scenarios {
  given = """
    gap 10 m
    job Marking
      priority 2
      length 10 m
      start 0 min at 0 m
      finish 10 min at 0 m
      follow Pavng by 5 min
    job Paving
      priority 1
      length 10 m
      start 0 min at 0 m
    """

  expect_refusal(given, `line 8: the job "Paving" needs a finish`)
}

test "of two follow lines with mistakes, the one that's written first is reported" with scenarios {
  given = """
    gap 10 m
    job Marking
      priority 2
      length 10 m
      start 0 min at 0 m
      finish 10 min at 0 m
      follow Pavng by 5 min
    job Paving
      priority 1
      length 10 m
      start 0 min at 0 m
      finish 10 min at 0 m
      follow Paving by 5 min
    """

  expect_refusal(given, `line 7: there's no job called "Pavng"`)
}
