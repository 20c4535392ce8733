// Finds when and where crews would run into each other or work too close.

part proofs/clashes

import ./booking { Booking }
import ./geometry { Meters, clashing_steps, legs_clash_in }
import ./plan
import ./promises
import ./spans { Span, are_apart, covers }
import ./stretches { Stretch }

// An unbroken run of steps in which two crews are too close. `upper` and `lower` are their places
// in the list of bookings.
pub data Clash { upper: Size, lower: Size, steps: Span }

pub spec fn clash_in(step: Int, a: Booking, b: Booking, gap: Int) -> Bool {
  opaque

  claim if result { promises.jobs_clash(a.job, a.delay, b.job, b.delay, gap) }

  any a_leg in a.job.legs {
    any b_leg in b.job.legs { legs_clash_in(step, a_leg, a.delay, b_leg, b.delay, gap) }
  }
}

// Returns the runs of steps in which two crews clash, earliest first. A clash that carries on from
// one leg into the next is one run.
pub fn runs_between(a: Booking, b: Booking, gap: Meters) -> List<Span> {
  claim every step: Int { covers(result, step) == clash_in(step, a, b, gap) }

  // No run is empty, and one clash is never listed as two.
  claim are_apart(result)

  var runs = List<Span>()
  for i, a_leg in a.job.legs {
    // The runs end before this leg starts, so `spans.add` gets each new one in order.
    invariant every run in runs { run.last < first_step(a, i) }

    // The runs are exact for the legs of a that are done.
    invariant every step: Int {
      covers(runs, step) == any done in a.job.legs[..i] {
        any b_leg in b.job.legs { legs_clash_in(step, done, a.delay, b_leg, b.delay, gap) }
      }
    }

    (from, to) = b.job.legs_in(b.delay, a_leg.steps(a.delay))
    spec earlier = runs
    for j in from..to {
      // Legs before `from` are over before this one starts, so they add nothing.
      invariant every step: Int {
        covers(runs, step)
          == (covers(earlier, step) or any done in b.job.legs[..j] {
            legs_clash_in(step, a_leg, a.delay, done, b.delay, gap)
          })
      }

      invariant every run in runs {
        run.last < first_step(a, i + 1) and run.last < max(first_step(a, i), first_step(b, j))
      }

      spans.add(edit runs, clashing_steps(a_leg, a.delay, b.job.legs[j], b.delay, gap))
    }
  }

  runs
}

pub spec fn is_well_formed(clash: Clash, bookings: Int) -> Bool {
  clash.upper < clash.lower < bookings and clash.steps.first <= clash.steps.last
}

pub spec fn lists(clashes: [Clash], upper: Int, lower: Int, step: Int) -> Bool {
  any clash in clashes {
    clash.upper == upper and clash.lower == lower and clash.steps.has(step)
  }
}

// The list is exact for the pairs that `find` has done, and has nothing about the others.
spec fn lists_pairs_before(
  clashes: [Clash],
  bookings: [Booking],
  gap: Int,
  next_lower: Int,
  next_upper: Int,
) -> Bool {
  every lower in 0..bookings.size {
    every upper in 0..lower {
      every step: Int {
        is_done = lower < next_lower or (lower == next_lower and upper < next_upper)
        lists(clashes, upper, lower, step)
          == (is_done and clash_in(step, bookings[upper], bookings[lower], gap))
      }
    }
  }
}

fn add_pair(edit clashes: List<Clash>, upper: Size, lower: Size, runs: [Span]) {
  claim every clash in clashes {
    (old clashes).has(clash)
      or (clash.upper == upper and clash.lower == lower and runs.has(clash.steps))
  }

  claim every a: Size {
    every b: Size {
      every step: Int {
        lists(clashes, a, b, step)
          == (lists(old clashes, a, b, step) or (a == upper and b == lower and covers(runs, step)))
      }
    }
  }

  claim if lists_once(old clashes)
      and are_apart(runs)
      and not lists_pair(old clashes, upper, lower) {
    lists_once(clashes)
  }

  for steps in runs { clashes.push(Clash { upper, lower, steps }) }
}

// No clash is missed, and none is made up.
pub spec fn lists_exactly(clashes: [Clash], bookings: [Booking], gap: Int) -> Bool {
  (every clash in clashes { is_well_formed(clash, bookings.size) })
    and every lower in 0..bookings.size {
      every upper in 0..lower {
        every step: Int {
          lists(clashes, upper, lower, step)
            == clash_in(step, bookings[upper], bookings[lower], gap)
        }
      }
    }
}

// Two entries for the same crews have a clear step between them, so no clash is counted twice.
pub spec fn lists_once(clashes: [Clash]) -> Bool {
  every j, b in clashes {
    every a in clashes[..j] {
      if a.upper == b.upper and a.lower == b.lower {
        a.steps.last + 1 < b.steps.first or b.steps.last + 1 < a.steps.first
      }
    }
  }
}

pub spec fn lists_pair(clashes: [Clash], upper: Int, lower: Int) -> Bool {
  any clash in clashes { clash.upper == upper and clash.lower == lower }
}

// Returns every clash, earliest first.
pub fn find(bookings: [Booking], gap: Meters) -> List<Clash> {
  claim lists_exactly(result, bookings, gap)
  claim lists_once(result)
  claim every i in 1..result.size { result[i - 1].steps.first <= result[i].steps.first }

  var found = List<Clash>()
  for lower in 0..bookings.size {
    for upper in 0..lower {
      invariant lists_pairs_before(found, bookings, gap, lower, upper)
      invariant every clash in found {
        clash.lower < lower or (clash.lower == lower and clash.upper < upper)
      }

      add_pair(edit found, upper, lower, runs_between(bookings[upper], bookings[lower], gap))
    }
  }

  found.sort_by_int(clash => clash.steps.first)
  found
}

// The first step in which the two crews would be on the same piece of road, or none if they only
// come too close.
pub fn Clash.meeting(self, bookings: [Booking]) -> Int? {
  claim every step in @steps.first..=@steps.last {
    if clash_in(step, bookings[@upper], bookings[@lower], 0) {
      result is some(first) and first <= step
    }
  }

  claim if result is some(first) {
    @steps.has(first) and clash_in(first, bookings[@upper], bookings[@lower], 0)
  }

  a = bookings[@upper]
  b = bookings[@lower]
  proof plan.legs_are_in_order(a.job.legs)
  proof plan.legs_are_in_order(b.job.legs)
  (a_from, a_to) = a.job.legs_in(a.delay, @steps)
  for i in a_from..a_to {
    invariant every step in @steps.first..=@steps.last {
      every done in a.job.legs[..i] {
        every b_leg in b.job.legs { not legs_clash_in(step, done, a.delay, b_leg, b.delay, 0) }
      }
    }

    a_leg = a.job.legs[i]
    (b_from, b_to) = b.job.legs_in(b.delay, a_leg.steps(a.delay).intersection(@steps))
    for j in b_from..b_to {
      invariant every step in @steps.first..=@steps.last {
        every done in b.job.legs[..j] { not legs_clash_in(step, a_leg, a.delay, done, b.delay, 0) }
      }

      overlap = clashing_steps(a_leg, a.delay, b.job.legs[j], b.delay, 0).intersection(@steps)
      if not overlap.is_empty() { return overlap.first }
    }
  }

  none
}

// The road that both crews use in the part of the clash that's in `steps`, or the road between them
// if they share none.
pub fn Clash.place(self, bookings: [Booking], steps: Span) -> Stretch {
  during = @steps.intersection(steps)
  a = bookings[@upper].road_used(during) else panic("a crew is on the road while it clashes")
  b = bookings[@lower].road_used(during) else panic("a crew is on the road while it clashes")
  a.shared_or_between(b)
}
