# Reviews

## 2027-01-08, after "round delay" (d76c9c1)
**No bug found.**

What was tried, on the built program:
- About 37,000 random plans against a separate model in exact fractions. They had up to seven jobs,
  with turns, ties, fixed jobs, follow lines and rounding, and numbers up to 1,000,000,000. Every
  table, chart cell and exit code agreed. Where a delay was 60 or more multiples, the shorter ones
  were only sampled.
- Odd text: CR LF, byte order marks, UTF-16, escape codes, look-alike names, names that hold "by 5
  min", eleven odd numbers in a round line, a plan given twice, and one cut off in a line.
- Two fixed jobs that follow each other, and a fixed job whose leader is rounded past it.
- A link, a folder, closed input and output, and the report piped back in.
- About two dozen large plans, of up to 10,000 jobs or 88,000 lines. A thousand jobs on one spot
  took the 250 MB that README.md gives.

For the owner to decide. README.md or NOTES.md names each of these, so none is counted as a bug:
1. **Rounding can cost more than the ticket's words suggest.** This is the open question in NOTES.md.
   Fixed jobs hold one spot from 0 to 10 and from 60 to 70. A job that wants it from 0 to 10, and
   rounds to 60, gets 120, where rounding its 10 minutes up would give 60, and a clash. "Waits for"
   names only the second fixed job. With whole days, each such step is a day.
2. **Some large plans are slow, and nothing shows progress.** The times are from `stet build`.
   - Crews with 365 pauses each keep to a kilometer of their own, and go to one end of it or the
     other at random times, where they may come too close to a neighbor. Fifty take 2.5 s, and 200
     take 43 s.
   - "Rare and often" in test/size.sh takes 11 s when both crews have ten times the pauses.
   - 10,000 four-day jobs, scattered over a year and 40 km, take 19 s.
   - A thousand fixed jobs on one spot take 23 s with `--width 1000 --height 1000`.
3. **A comment after a job's name becomes part of the name,** without a warning, as in
   `job Paving # north side`. So does a line that's joined to it by mistake:
   `job Paving round delay to 15 min` is accepted, and isn't rounded. The table shows the whole name.

## 2027-01-08, a second look (145c47a)
**No bug found.** This review went where the one above didn't.

What was tried, on the built program:
- A thousand random plans of 10 to 130 jobs, with up to 60 moves and pauses each, follow lines and
  rounding. Each was changed in ways whose effect is known, and every answer was as it should be:
  - The revised plan, given back as a plan, got no delays and the same chart.
  - A mirrored road gave mirrored places and the same delays. Scaling up every distance and
    starting later kept the delays too.
  - Cutting a move in two, or reordering jobs of different priority, changed nothing.
  - For up to three delayed jobs in each, one multiple less ran into just the jobs in "Waits for".
  - Without its round lines, each got the same report and exit code as before the ticket (1ba7d4f).
    Rounding to 1 minute gave those too.
  - `stet release` and `stet build` gave the same output.
- README.md's three commands, and the 16 given cases.
- About 30 odd command lines, a plan cut off at each of its bytes, and one typed at a terminal. Slow
  pipes that don't block, a limit on the report's size, a full standard error, and signals.
- Names in other scripts, with commas or control characters, or that look like keywords or comments.
- About 30 large plans of new shapes: crews that drive past many sites, a year's patrol among short
  jobs, and a thousand jobs that each follow all those before. A chain of 600 jobs, with following and
  rounding near the limit, reached a delay of 1.8 million million minutes without overflow.

For the owner to decide, besides the three above. None is counted as a bug:
1. **A plan with no pauses can be slow too.** README.md names the cause, that each small delay brings
   a new clash, but its example has 365 pauses a job. Here the gap is 0 and every length is 10 m.
   For k from 1 to n, a fixed site stands at 100k m for 2 minutes, from minute 2n + 8k. Then n crews
   of priority 1 each go from 0 m at minute 0 to 100n + 100 m at minute 10n + 10.
   - The release takes 8 s when n is 500, and 68 s when it's 1,000.
   - With the sites starting at minute 12k - 2, there are as many clashes, and the crews that were
     compared get the same delays, but it takes 0.2 s and 0.7 s.
   - With 5,000 sites and only ten of the crews, the two plans take 12 s and 0.2 s.

   It takes hundreds of sites that leave no opening between them, which a real plan is unlikely to have.
2. **A comma in a name makes "Waits for" ambiguous.** A job that waits for `Drainage, north` reads the
   same as one that waits for both `Drainage` and `north`. The delays are right.
3. **A name can still look blank.** NOTES.md says that a name has to be visible, but one that's only
   U+2800, the blank Braille pattern, is accepted. Nobody is likely to type that by accident.
