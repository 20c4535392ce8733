Clashes as planned: 4
Job       With      From min  To min  Where           What happens
Drainage  Paving       98.80  139.90  823 to 1060 m   meet at 116.80
Gas main  Paving      159.70  186.70  1500 to 1580 m  meet at 164.20
Gas main  Drainage    196.80  200.00  1477 to 1500 m  too close
Drainage  Marking     244.58  250.80  1788 to 1900 m  meet at 246.21

Revised plan, in minutes:
Mark  Job       Priority  Delay  Start  Finish  Waits for
A     Gas main     fixed      0     60     200
B     Drainage         1      4      4     274  Gas main
C     Paving           2     70    110     290  Drainage
D     Marking          3     50    290     380  Paving

Clashes that remain, between fixed jobs: none

Revised chart:
     0         300       600       900       1200      1500      1800      2100 m
min .|---------|---------|---------|---------|---------|---------|---------|.
  0 |BBBB                                                                   |
 10 | BBBBBB                                                                |
 20 |    BBBBBB                                                             |
 30 |       BBBBB                                                           |
 40 |          BBBBB                                                        |
 50 |            BBBBBB                                                     |
 60 |               BBBBBB                             AAA                  |
 70 |                  BBBBBB                          AAA                  |
 80 |                     BBBBB                        AAA                  |
 90 |                       BBBBBB                     AAA                  |
100 |                          BBBBBB                  AAA                  |
110 |CCCCCCCC                     BBBBBB               AAA                  |
120 |   CCCCCCCCC                    BBBB              AAA                  |
130 |       CCCCCCCCC                 BBB              AAA                  |
140 |           CCCCCCCC              BBB              AAA                  |
150 |              CCCCCCCCC          BBBB             AAA                  |
160 |                  CCCCCCCCC        BBBBB          AAA                  |
170 |                      CCCCCCCC       BBBBBB       AAA                  |
180 |                         CCCCCCCCC      BBBBBB    AAA                  |
190 |                             CCCCCCCCC     BBBBBB AAA                  |
200 |                                 CCCCCCCCC    BBBBB                    |
210 |                                     CCCCCCCC   BBBBBB                 |
220 |                                        CCCCCCCCC  BBBBBB              |
230 |                                            CCCCCCCCC BBBBBB           |
240 |                                                CCCCCCCC BBBBB         |
250 |                                                   CCCCCCCCCBBBBB      |
260 |                                                       CCCCCCC++BBBB   |
270 |                                                           CCCCCC++BB  |
280 |                                                              CCCCCCCCC|
290 |                                                           DDDDDDDDD   |
300 |                                                   DDDDDDDDDD          |
310 |                                            DDDDDDDDD                  |
320 |                                     DDDDDDDDD                         |
330 |                             DDDDDDDDDD                                |
340 |                      DDDDDDDDD                                        |
350 |              DDDDDDDDDD                                               |
360 |       DDDDDDDDD                                                       |
370 |DDDDDDDDD                                                              |
380 '-----------------------------------------------------------------------'
A column is 30 m and a row is 10 min.
# is a clash. + is crews that share a cell, but don't clash there.
