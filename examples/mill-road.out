Clashes as planned: 4
Job       With      From min  To min  Where           What happens
Drainage  Paving       98.80  139.90  823 to 1060 m   meet at 116.80
Gas main  Paving      159.70  186.70  1500 to 1580 m  meet at 164.20
Gas main  Drainage    196.80  200.00  1477 to 1500 m  too close
Drainage  Marking     244.58  250.80  1788 to 1900 m  meet at 246.21

Revised plan, in minutes:
Job       Priority  Delay  Start  Finish  Waits for
Gas main     fixed      0     60     200
Drainage         1      4      4     274  Gas main
Paving           2     70    110     290  Drainage
Marking          3     50    290     380  Paving

Clashes that remain, between fixed jobs: none
