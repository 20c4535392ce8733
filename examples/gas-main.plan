# Any two crews keep this much clear road between them.
gap 50 m

job Gas main
  fixed
  length 80 m
  start 60 min at 1500 m
  finish 200 min at 1500 m

job Drainage
  priority 1
  length 60 m
  start 0 min at 0 m
  pause 120 to 150 min at 1000 m
  finish 270 min at 2000 m
