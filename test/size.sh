#!/bin/sh
# Runs the built program, $PROGRAM, on large plans whose answers are known.
set -eu

expect_line() {
  grep -qE -- "$1" out || { echo "expected a line that matches '$1'"; exit 1; }
}

expect_count() {
  count=$(grep -cE -- "$2" out || true)
  [ "$count" = "$1" ] || { echo "expected $1 lines that match '$2', but got $count"; exit 1; }
}

# Each plan that this runs needs about a second or less, and minutes if the search goes wrong.
run_in_time() {
  timeout 20 "$PROGRAM" > out || { echo "$1: exit code $? (124 is too slow)"; exit 1; }
}

# Prints a plan in which crews do 100 m a day, and stand still for the 1,000 minutes of each night.
# It takes the number of crews, their days, the gap, and how many of those before it each follows.
daily_crews() {
  awk -v crews="$1" -v days="$2" -v gap="$3" -v leaders="$4" 'BEGIN {
    printf "gap %d m\n", gap
    for (n = 1; n <= crews; n++) {
      printf "job J%d\npriority %d\nlength 50 m\nstart 0 min at 0 m\n", n, n
      for (day = 1; day < days; day++) {
        printf "pause %d to %d min at %d m\n", day * 1440 - 1000, day * 1440, day * 100
      }
      printf "finish %d min at %d m\n", days * 1440 - 1000, days * 100
      for (k = 1; k <= leaders && k < n; k++) printf "follow J%d by 600 min\n", n - k
    }
  }'
}

# A thousand jobs all want the same spot for the longest time allowed, so every pair clashes.
awk 'BEGIN {
  print "gap 1000000000 m"
  for (n = 1; n <= 1000; n++) {
    printf "job J%d\npriority %d\nlength 1000000000 m\n", n, n
    print "start 0 min at 1000000000 m\nfinish 1000000000 min at 1000000000 m"
  }
}' | "$PROGRAM" --width 1000 --height 1000 > out
expect_line '^Clashes as planned: 499500$'
expect_line ' J1000 +1000 +999000000000 +999000000000 +1000000000000 +J999$'
expect_line '^Clashes that remain, between fixed jobs: none$'
expect_count 499500 '^J[0-9]+ +J[0-9]+ .* meet at 0\.00$'
expect_count 1000 '^[A-Za-z] +J[0-9]+ '

# Five crews work for a year. To stay 100 m behind another, a crew has to start a whole day after it.
daily_crews 5 365 50 0 | "$PROGRAM" > out
expect_line '^Clashes as planned: 10$'
expect_line ' J5 +5 +5760 +5760 +530360 +J4$'

# Two crews shuttle from either end to the middle of the road, 50,000 legs each, and would arrive
# there together. One has to wait out the other's 10 minute pause, and 3 more to keep its distance.
awk 'BEGIN {
  print "gap 50 m"
  for (n = 1; n <= 2; n++) {
    home = (n - 1) * 4000
    printf "job J%d\npriority %d\nlength 50 m\nstart 0 min at %d m\n", n, n, home
    for (trip = 1; trip < 25000; trip++) {
      printf "pause %d to %d min at %d m\n", trip * 60 - 10, trip * 60, trip % 2 ? 2000 : home
    }
    printf "finish %d min at %d m\n", 25000 * 60, home
  }
}' | run_in_time shuttles
expect_line '^Clashes as planned: 12500$'
expect_line ' J2 +2 +13 +13 +1500013 +J1$'

# Two crews with 50,000 legs each, in each way that they can share a road. The first does 10 m an
# hour from 0 m. The columns are the second's first minute, first meter and meters an hour.
while read -r shape minute meter speed; do
  awk -v minute="$minute" -v meter="$meter" -v speed="$speed" '
    function job(n, from, at, step) {
      printf "job J%d\npriority %d\nlength 5 m\nstart %d min at %d m\n", n, n, from, at
      for (hour = 1; hour < 25000; hour++) {
        printf "pause %d to %d min at %d m\n", from + hour * 60 - 10, from + hour * 60, at + hour * step
      }
      printf "finish %d min at %d m\n", from + hour * 60, at + hour * step
    }
    BEGIN { print "gap 5 m"; job(1, 0, 0, 10); job(2, minute, meter, speed) }
  ' | run_in_time "$shape"
  expect_line '^Clashes that remain, between fixed jobs: none$'
done <<SHAPES
following    0       0       10
catching-up  600     0       20
head-on      0       250000  -10
overtaken    0       1000    5
standing     0       125000  0
elsewhere    0       500000  10
afterward    2000000 0       10
SHAPES

# One crew comes to 1000 m once in 2,000 minutes, and the other turns there every 2 minutes, so each
# of a million pairs of legs rules out its own few delays. The search mustn't start over for each.
awk 'BEGIN {
  print "gap 0 m\njob Rare\npriority 1\nlength 5 m\nstart 0 min at 2000 m"
  for (n = 0; n < 1000; n++) {
    printf "pause %d to %d min at 1000 m\n", n * 2000 + 1, n * 2000 + 3
    printf "pause %d to %d min at 2000 m\n", n * 2000 + 4, n * 2000 + 2000
  }
  print "finish 2000000 min at 2000 m\njob Often\npriority 2\nlength 5 m\nstart 0 min at 0 m"
  for (n = 1; n < 2000; n++) printf "pause %d to %d min at %d m\n", n, n, n % 2 * 1000
  print "finish 2000 min at 0 m"
}' | run_in_time "rare and often"
expect_line ' Often +2 +1998003 +1998003 +2000003 +Rare$'

# Fifty crews do 100 m a day for a year, each following the last, or all those before it. A crew is
# on some points from 220 minutes before a night until it ends, so the next has to be 1,220 minutes
# later, and 600 more for curing.
for leaders in 1 49; do
  daily_crews 50 366 0 "$leaders" | run_in_time "following $leaders"
  expect_count $((leaders == 1 ? 49 : 1225)) '^J[0-9]+ +J[0-9]+ +1820  0 to 36650 m$'
  expect_line ' J50 +50 +89180 +89180 +615220 +J49$'
  expect_line '^Fixed jobs that remain out of order: none$'
done

# Two crews go back and forth, a meter further each way each time, so each of their 100,000 legs
# shares road with all of the other's. The second starts in the middle, which the first last leaves
# half a minute before it finishes.
awk 'BEGIN {
  print "gap 0 m"
  for (n = 1; n <= 2; n++) {
    printf "job J%d\npriority %d\nlength 1 m\nstart 0 min at 100000 m\n", n, n
    for (t = 1; t < 100000; t++) printf "pause %d to %d min at %d m\n", t, t, 100000 + (t % 2 ? t : -t)
    print "finish 100000 min at 0 m"
  }
  print "follow J1 by 7 min"
}' | run_in_time "back and forth"
expect_line '^J2 +J1 +100007  0 to 200000 m$'
expect_line ' J2 +2 +100007 +100007 +200007 +J1$'

# A thousand jobs want one spot for the same minute, and round to a day or to the most allowed. Every
# gap between them would fit the next job, but for its rounding.
for unit in 1440 1000000000; do
  awk -v unit="$unit" 'BEGIN {
    print "gap 0 m"
    for (n = 1; n <= 1000; n++) {
      printf "job J%d\npriority %d\nround delay to %d min\nlength 1 m\n", n, n, unit
      print "start 0 min at 0 m\nfinish 1 min at 0 m"
    }
  }' | run_in_time "a queue rounded to $unit"
  last=$((999 * unit))
  expect_line " J1000 +1000 +$last +$last +$((last + 1)) +J999\$"
  expect_line '^Clashes that remain, between fixed jobs: none$'
done

# One crew comes to 0 m at the top of each of 50,000 hours. Another, with as many legs, starts there
# and leaves at once. Every whole hour is ruled out in turn, until the first crew is done.
awk 'BEGIN {
  print "gap 0 m\njob Hourly\nfixed\nlength 5 m\nstart 0 min at 0 m"
  for (n = 0; n < 50000; n++) {
    printf "pause %d to %d min at 0 m\n", n * 60, n * 60 + 1
    printf "pause %d to %d min at 1000 m\n", n * 60 + 2, n * 60 + 59
  }
  print "finish 2999999 min at 1000 m"
  print "job Rounded\npriority 1\nround delay to 60 min\nlength 5 m\nstart 0 min at 0 m"
  for (n = 0; n < 100000; n++) printf "pause %d to %d min at 2000 m\n", n * 30 + 1, n * 30 + 30
  print "finish 3000000 min at 2000 m"
}' | run_in_time "every hour is taken"
expect_line ' Rounded +1 +3000000 +3000000 +6000000 +Hourly$'

# A name of 600,000 words has a "follow" and a "by" in every three, but no "min", so it's allowed.
awk 'BEGIN {
  printf "gap 0 m\njob"
  for (n = 0; n < 200000; n++) printf " follow x by"
  print "\nfixed\nlength 1 m\nstart 0 min at 0 m\nfinish 1 min at 0 m"
}' | run_in_time "a long name"
expect_line ' follow x by +fixed +0 +0 +1$'
