# Reviews

## 2027-01-08, after "round delay" (d76c9c1)
**No bug found.**

What was tried, on the built program:
- About 37,000 random plans against a separate model in exact fractions. They had up to seven jobs,
  with turns, ties, fixed jobs, follow lines and rounding, and numbers up to 1,000,000,000. Every
  table, chart cell and exit code agreed. Where a delay was 60 or more multiples, the shorter ones
  were only sampled.
- Odd text: CR LF, byte order marks, UTF-16, escape codes, look-alike names, names that hold "by 5
  min", eleven odd numbers in a round line, a plan given twice, and one cut off in a line.
- Two fixed jobs that follow each other, and a fixed job whose leader is rounded past it.
- A link, a folder, closed input and output, and the report piped back in.
- About two dozen large plans, of up to 10,000 jobs or 88,000 lines. A thousand jobs on one spot
  took the 250 MB that README.md gives.

For the owner to decide. README.md or NOTES.md names each of these, so none is counted as a bug:
1. **Rounding can cost more than the ticket's words suggest.** This is the open question in NOTES.md.
   Fixed jobs hold one spot from 0 to 10 and from 60 to 70. A job that wants it from 0 to 10, and
   rounds to 60, gets 120, where rounding its 10 minutes up would give 60, and a clash. "Waits for"
   names only the second fixed job. With whole days, each such step is a day.
2. **Some large plans are slow, and nothing shows progress.** The times are from `stet build`.
   - Crews with 365 pauses each keep to a kilometer of their own, and go to one end of it or the
     other at random times, where they may come too close to a neighbor. Fifty take 2.5 s, and 200
     take 43 s.
   - "Rare and often" in test/size.sh takes 11 s when both crews have ten times the pauses.
   - 10,000 four-day jobs, scattered over a year and 40 km, take 19 s.
   - A thousand fixed jobs on one spot take 23 s with `--width 1000 --height 1000`.
3. **A comment after a job's name becomes part of the name,** without a warning, as in
   `job Paving # north side`. So does a line that's joined to it by mistake:
   `job Paving round delay to 15 min` is accepted, and isn't rounded. The table shows the whole name.
