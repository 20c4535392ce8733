# roadworks

roadworks is a command for planning the work of several crews on one road. You tell it where and when
each crew works, and it finds where they would catch up with each other or work too close. It then
gives each job the smallest delay that clears the jobs of higher priority, and draws the revised plan
as a chart of distance against time.

## An example
In this plan, examples/gas-main.plan, a drainage crew works up the road toward a job that can't move:

    # Any two crews keep this much clear road between them.
    gap 50 m

    job Gas main
      fixed
      length 80 m
      start 60 min at 1500 m
      finish 200 min at 1500 m

    job Drainage
      priority 1
      length 60 m
      start 0 min at 0 m
      pause 120 to 150 min at 1000 m
      finish 270 min at 2000 m

Build the command, and run it on the plan:

    stet release -o out/roadworks
    out/roadworks --height 10 examples/gas-main.plan

It finds that the drainage crew would come too close, and delays it by four minutes:

    Clashes as planned: 1
    Job       With      From min  To min  Where           What happens
    Gas main  Drainage    196.80  200.00  1477 to 1500 m  too close

    Revised plan, in minutes:
    Mark  Job       Priority  Delay  Start  Finish  Waits for
    A     Gas main     fixed      0     60     200
    B     Drainage         1      4      4     274  Gas main

    Clashes that remain, between fixed jobs: none

    Revised chart:
         0         300       600       900       1200      1500      1800 m
    min .|---------|---------|---------|---------|---------|---------|--------.
      0 |BBBBBBBBBB                                                           |
     30 |       BBBBBBBBBBB                                                   |
     60 |               BBBBBBBBBBB                        AAA                |
     90 |                       BBBBBBBBBBBB               AAA                |
    120 |                                BBBB              AAA                |
    150 |                                 BBBBBBBBBB       AAA                |
    180 |                                        BBBBBBBBBB+AA                |
    210 |                                                BBBBBBBBBBBB         |
    240 |                                                         BBBBBBBBBBB |
    270 |                                                                 BBBB|
    300 '---------------------------------------------------------------------'
    A column is 30 m and a row is 30 min.
    # is a clash. + is crews that share a cell, but don't clash there.

Two crews *clash* if at any instant both are on the road with less than the gap between them. They
*meet* if they'd be on the same piece of it. "Waits for" names the jobs that would be in the way if
the delay were a minute shorter.

## Running it
The command reads the plan from the file that you name, or else from standard input. `--as-planned`
draws the chart without the delays. `--width` and `--height` limit the chart's columns and rows, which
are at most 72 and 40 by default.

It exits with 0 if the revised plan is clear, 1 if fixed jobs clash or one is out of order, 2 for a
bad plan or option, and 3 if the report couldn't be written. A closed pipe, as with `| head`, ends it
quietly with 141.

## Writing a plan
- A job is `fixed`, or has a `priority`, where 1 is the highest. Fixed jobs outrank all others, and
  a tie goes to the job that's written first.
- Its start, any pauses and its finish come in order of time. The crew moves steadily from each to
  the next, up or down the road.
- A crew at 1000 m with a length of 60 m occupies 1000 to 1060 m, even while it pauses.
- Numbers are whole, and at most 1,000,000,000. A comment takes a line of its own.

### One job after another
Anywhere among its lines, a job may name any number of *leaders*:

    follow Paving by 60 min

At each point of road that both crews are ever on, the job may then first arrive no sooner than 60
minutes after Paving has left it for the last time. Pauses and second passes count. It needn't wait
for Paving to finish, and the gap still applies. A leader has to share road with its follower. It
also has to be taken before its follower, unless the follower is fixed.

"Waits for" then also names each leader that a job would follow too soon if its delay were a minute
shorter. If a plan has any follow line, its report gains two tables of jobs that are *out of order*.
One has the lines that are broken as planned, and the other has those that fixed jobs still break in
the revised plan. "Minutes too soon" is the fewest that the follower would have to move to keep that
one line, and "Where" runs from the lowest to the highest point at which it's broken.

### Delays of whole days or quarter hours
Anywhere among its lines, a job may have at most one line such as this, with minutes from 1 to
1,000,000,000:

    round delay to 1440 min

Its delay is then rounded up to a multiple of those minutes, so 1,279 becomes 1,440, and 0 stays 0.
If it would clash there, it goes on to the first multiple that's clear. It's the delay that's rounded,
and not the start, so a crew that's delayed by whole days keeps its hours. Jobs that are taken later
may use the time that it leaves free. On a fixed job, the line changes nothing.

For such a job, "Waits for" names the jobs that would be in the way, or that it would follow too
soon, if its delay were one multiple shorter.

## What's proved, and what's only tested
The proofs cover what the command works out, but not reading the plan's text or printing the answers.
These are proved for every plan, and for every fraction of a minute or a meter:
- Both lists of clashes, as planned and remaining, hold exactly those hundredths of a minute in
  which two crews have less than the plan's gap at some instant, however brief. No clash is listed
  twice or cut in two.
- "Meet at" is the first hundredth of a minute in a clash in which the crews overlap, if they do.
- In the revised plan, two crews clash only if both jobs are fixed, and then they're listed.
- In the revised plan, a crew reaches a point too soon after its leader only if its job is fixed, and
  then that's listed.
- Both lists of jobs out of order have one entry for each broken follow line, and no others. Each has
  the fewest minutes that would keep its line, and the lowest and highest meters in which it's broken.
- Jobs are taken in priority order, with ties in the order given.
- With any shorter delay, a job would clash with one taken earlier, or follow a leader too soon. So a
  job that needs no delay gets none.
- A job with a "round delay" line is only delayed by a multiple of its minutes. For such a job, the
  rule above is about the shorter multiples.
- "Waits for" names just the jobs taken earlier that a job would clash with, or follow too soon, if
  its delay were a minute shorter, or one multiple shorter if it's rounded. Every delayed job has at
  least one, and no other job has any.
- Fixed jobs get no delay, and no job is lost, altered or brought forward. Scheduling always ends.
- If the plan can't be read, or a mistake is found in it, nothing is scheduled and the exit code
  is 2. Any other plan is scheduled. Once its report is written, the code is 0 if no clash or broken
  follow line remains, and otherwise 1. It's 3 if the writing fails, other than by a closed pipe.

These are only tested:
- A plan is read as it's written, and one with a mistake is refused. That includes the rules for
  names, and finding the job that a follow line names.
- The tables print what was worked out, in the right order, and give the right place for each clash.
  They agree with a slow, separate model on plans of up to six small jobs.
- The chart puts each crew and each clash in the right cells, and its labels are true.
- "Waits for" can be read as a list of names in only one way.
- The proofs mean the right thing by a clash and by "too soon". The model has its own definitions,
  and they agree on those small plans.
- Large plans of ordinary shapes finish quickly. "Speed", below, has the exceptions.

A few things are checked on every run: that the arithmetic doesn't overflow, that no stretch of road
or time ends before it begins, and that a crew is on the road where its clash is placed. If one of
those failed, the command would stop, and not print a wrong answer.

`stet prove` checks the proofs, and `stet test --scripts` runs the tests. src/promises.stet states the
rules that a revised plan is proved to keep, and src/cases/ has whole plans with their reports.

## Fine print
[NOTES.md](NOTES.md) has the smaller rules that this page leaves out.

### Names
A name may be any words, and all the text after `job` is part of it, so `job Barrier fixed` doesn't
make a job fixed. To catch a missing line break, a name is refused if it holds any of these, anywhere:
- the word `follow`, one or more words, `by`, any one word, and `min`
- the words `round delay to`, any one word, and `min`
- a `#` that's a word by itself

So `Gully #3` and `Signs to follow by hand` are allowed. The rule goes by whole words, and is only
for names. A line that's joined to a name with no space at all, as in
`job Markingfollow Paving by 60 min`, stays part of the name, and a line that's joined to a comment
stays part of the comment. Neither is refused, and the joined line has no effect.

A name also can't be blank, or repeat another. These rules, and finding a leader, go by how a name
looks, and count these characters as blank:
- The spaces are the tab, U+0020, U+00A0, U+1680, U+2000 to U+200A, U+202F, U+205F, U+3000, and
  U+2800, the blank Braille pattern. Any run of them is one space, or nothing at either end of a name.
- Invisible marks are ignored. They are Unicode's "default ignorable" characters, such as the
  zero-width space, except U+202A to U+202E and U+2066 to U+2069, which are printed as U+FFFD.

Fonts differ, so other characters may still look blank, or alike.

In "Waits for", a name that holds a comma, or looks as if it begins with a double quote, is put in
double quotes, and each of its own is doubled. So `6", 9" pipes` shows as `"6"", 9"" pipes"`, and
`12" main` stays as it is. No quotes are added in other columns, or needed in follow lines.

### Speed
The time taken usually grows with the number of jobs times the number of moves and pauses in the
plan. A thousand jobs with three pauses each, or fifty with 365, usually take under a second, even if
each follows the last. It's slower where each small delay brings a new clash, as when crews keep
coming near their neighbors: 200 such crews with 365 pauses each took 43 seconds. Every clash is
listed, so a thousand jobs on one spot make half a million rows, and take about 250 MB. Drawing that
many clashes on a chart of 1,000 rows takes most of a minute.
