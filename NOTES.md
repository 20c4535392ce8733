# Notes

## Rules that must always hold
1. No clash is missed, even one that begins and ends between two whole minutes, and no clash is
   made up.
2. Fixed jobs never move. In the revised plan, two crews clash only if both jobs are fixed, and every
   such clash is reported.
3. Each job gets the smallest delay that clears the jobs above it, keeps it behind its leaders, and
   is a multiple of the minutes in its "round delay" line, if it has one. So a job that needs no
   delay gets none.
4. A delay only moves a job later. No job is lost, brought forward, sped up or sent elsewhere.
5. No crew reaches any point too soon after its leader, even by a fraction of a minute, unless its
   job is fixed, and then that's reported.
6. A plan with a mistake in it is refused, and never scheduled by a guess.
7. A job's name is refused if it holds a follow line or a "round delay" line as whole words.
8. "Waits for" can be read as a list of names in only one way.

## Other rules that a user would notice
Reading a plan:
- The gap comes before the first job. A length is at least 1 m, and a job lasts at least a minute.
- A pause may take no time, so a crew can turn back or change speed without stopping.
- Lines end with LF or CR LF. Any other line break in the middle of one is refused, even in a
  comment, since it could hide a job or a pause.
- Names that differ only in how an accent is encoded are the same. Capitals count, and so do
  look-alike letters of other alphabets. A leader's name may hold the word "by".
- A follow line is refused if it names no job, the job itself, or a leader that the job already has.
- The first mistake that's found ends the run. Leaders are checked once the rest of the plan is
  read, in the order of the follow lines.

Scheduling:
- A crew may start at the minute that another finishes. One that's waiting to start takes up no road.
- A crew is only on the points strictly between its ends, so crews that just touch share no road.
- A delay moves the whole job, pauses included, and may take it beyond minute 1,000,000,000.
- Priority says who gives way, and not who works first: a lower job goes earlier if it fits there,
  and its follow lines allow it.
- A fixed job's follow line changes nobody's delay.

The report:
- A clash's times are rounded outward to a hundredth of a minute. Two clashes of the same crews with
  no clear hundredth between them are listed as one.
- A clash's place is the road that both crews use in those times, or the road between them if they
  share none. Each crew's road is rounded outward to a meter, so the road between is rounded inward.
- Jobs that are out of order are listed by the follower's place in the revised plan, then the
  leader's. "Where" is rounded outward to a meter, and may take in road on which the line is kept.
  "Minutes too soon" ignores any "round delay" line.
- A crew marks every cell of the chart that it touches. After 52 jobs the letters start again. The
  chart marks clashes, but not broken follow lines.
