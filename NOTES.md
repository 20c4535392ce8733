# Notes

## Open questions about the spec
- **Does a job give way to a fixed job of lower priority?** Here every fixed job outranks every
  other job, and so has no priority number. Otherwise two crews could be sent into a clash that a
  delay would have cleared.
- **How close is too close?** The spec gives no distance, so each plan has to state its own gap.
- **Does a paused crew still occupy the road?** Here it does, since its machines stay there.
- **Who goes first when priorities are equal?** Here, the job that comes first in the plan. The
  other is delayed for it, though the spec only speaks of clearing jobs of higher priority.
- **How should the chart tell more than 52 jobs apart?** Here the letters start again, so two crews
  can have the same one. The tables give names, and aren't affected.

## Rules that must always hold
1. No clash is missed, even one that begins and ends between two whole minutes, and no clash is
   made up.
2. In the revised plan, two crews clash only if both jobs are fixed.
3. No job waits a minute longer than it must to clear the jobs above it.
4. Fixed jobs never move, and every clash between them is reported.
5. A delay only moves a job later. No job is lost, brought forward, sped up or sent elsewhere.
6. A plan with a mistake in it is refused, and never scheduled by a guess.

## Other rules that a user would notice
- Exactly the gap is far enough, and a crew may start at the minute that another finishes.
- A delay moves the whole job, pauses included. A crew that's waiting to start takes up no road.
- Priority says who gives way, and not who works first: a lower job goes earlier if it fits there.
- A crew may turn back or change speed at a pause, and a pause may take no time.
- The gap comes before the first job. Names are unique, a length is at least 1 m, and a job lasts at
  least a minute. The first mistake that's found ends the run.
- A name has to be visible, and differ from the others by more than its kind of spaces, invisible
  marks or how an accent is encoded. Capitals count, and so do look-alike letters of other alphabets.
- Lines end with LF or CR LF. Any other line break in the middle of one is refused, even in a
  comment, since it could hide a job or a pause.
- The limit of 1,000,000,000 keeps the arithmetic exact. Delays may take a job beyond it.
- A clash's times are rounded outward to a hundredth of a minute. Two clashes of the same crews with
  no clear hundredth between them are listed as one.
- A clash's place is the road that both crews use in those times, or the road between them if they
  share none. Each crew's road is rounded outward to a meter, so the road between is rounded inward.
- A crew marks every cell of the chart that it touches.
