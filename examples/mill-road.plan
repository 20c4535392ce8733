# Mill Road, from the village (0 m) to the bypass. Minute 0 is 7:00.
gap 50 m

job Gas main
  fixed
  length 80 m
  start 60 min at 1500 m
  finish 200 min at 1500 m

job Drainage
  priority 1
  length 60 m
  start 0 min at 0 m
  pause 120 to 150 min at 1000 m
  finish 270 min at 2000 m

job Paving
  priority 2
  length 120 m
  start 40 min at 0 m
  finish 220 min at 2000 m

job Marking
  priority 3
  length 30 m
  start 240 min at 2000 m
  finish 330 min at 0 m
