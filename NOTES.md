# Notes

## Open questions about the spec
- **Does a job give way to a fixed job of lower priority?** Here every fixed job outranks every
  other job, and so has no priority number. Otherwise two crews could be sent into a clash that a
  delay would have cleared.
- **How close is too close?** The spec gives no distance, so each plan has to state its own gap.
- **Does a paused crew still occupy the road?** Here it does, since its machines stay there.
- **Who goes first when priorities are equal?** Here, the job that comes first in the plan.

## Rules that must always hold
1. No clash is missed, even one that begins and ends between two whole minutes, and no clash is
   made up.
2. In the revised plan, two crews clash only if both jobs are fixed.
3. No job waits a minute longer than it must to clear the jobs above it.
4. Fixed jobs never move, and every clash between them is reported.
5. A delay only moves a job later. No job is lost, brought forward, sped up or sent elsewhere.
6. A plan with a mistake in it is refused, and never scheduled by a guess.
