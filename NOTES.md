# Notes

## Open questions about the spec
- Should a line that's joined to a name with no space at all be refused? The rule for names goes by
  whole words and allows all other names, so `job Markingfollow Paving by 60 min` is accepted, and
  follows nothing. That takes a lost line break before a line that isn't indented.

## Rules that must always hold
1. No clash is missed, even one that begins and ends between two whole minutes, and no clash is
   made up.
2. In the revised plan, two crews clash only if both jobs are fixed.
3. Each job gets the smallest delay that clears the jobs above it and keeps it behind its leaders,
   of those that rule 8 allows. So a job that needs no delay gets none.
4. Fixed jobs never move, and every clash between them is reported.
5. A delay only moves a job later. No job is lost, brought forward, sped up or sent elsewhere.
6. A plan with a mistake in it is refused, and never scheduled by a guess.
7. No crew reaches any point too soon after its leader, even by a fraction of a minute, unless its
   job is fixed, and then that's reported.
8. A job with a "round delay" line is only ever delayed by a multiple of its minutes.
9. A follow line or a "round delay" line whose words are joined to a job's name is refused, and never
   lost.
10. "Waits for" can be read as a list of names in only one way.

## Other rules that a user would notice
- Exactly the gap is far enough, and a crew may start at the minute that another finishes.
- A delay moves the whole job, pauses included. A crew that's waiting to start takes up no road.
- Priority says who gives way, and not who works first: a lower job goes earlier if it fits there,
  and its follow lines allow it.
- A crew may turn back or change speed at a pause, and a pause may take no time.
- The gap comes before the first job. Names are unique, a length is at least 1 m, and a job lasts at
  least a minute. The first mistake that's found ends the run.
- Names that differ only in how an accent is encoded are the same. Capitals count, and so do
  look-alike letters of other alphabets.
- A comment runs to the end of its line, even if it holds the words of a statement.
- Lines end with LF or CR LF. Any other line break in the middle of one is refused, even in a
  comment, since it could hide a job or a pause.
- The limit of 1,000,000,000 keeps the arithmetic exact. Delays may take a job beyond it.
- A clash's times are rounded outward to a hundredth of a minute. Two clashes of the same crews with
  no clear hundredth between them are listed as one.
- A clash's place is the road that both crews use in those times, or the road between them if they
  share none. Each crew's road is rounded outward to a meter, so the road between is rounded inward.
- A crew marks every cell of the chart that it touches. After 52 jobs the letters start again.
- A follower may first reach a point no sooner than its line's minutes after the leader has left it
  for the last time. A crew is only on the points strictly between its ends. The gap still applies.
- A leader's name is matched as names are compared for repeats. It may hold the word "by".
- A follow line is refused if it names no job, the job itself, a leader that the job already has, or
  one with which it shares no road. A job that isn't fixed can only follow one that's taken before it.
  These mistakes are looked for once the rest of the plan is read, in the order of the lines.
- A fixed job may follow any other, and that changes nobody's delay. If it's too soon in the revised
  plan, the exit code is 1.
- Only a plan with a follow line gets the two tables of jobs that are out of order. Their rows go by
  the follower's place in the revised plan, then the leader's. "Where" is rounded outward to a meter,
  and may take in road on which the line is kept. The chart marks only clashes.
- It's the delay that's rounded, and not the start. Later jobs may use the time that this leaves free.
  "Waits for" looks one multiple sooner, but "Minutes too soon" is never rounded.
- A job has at most one "round delay" line, even if it's fixed, where the line changes nothing.
