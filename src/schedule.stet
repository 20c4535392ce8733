// Delays each job just enough to clear the jobs above it.

import ./geometry { Leg, Meters, clashing_delays, is_clash, legs_clash }
import ./plan { Job, Plan }
import ./spans { Span, covers }

// A job, moved later as a whole by `delay` minutes.
pub data Booking { job: Job, delay: Int }

pub fn as_planned(plan: Plan) -> List<Booking> { plan.jobs.map(job => Booking { job, delay: 0 }) }

// The road that the crew occupies at some time in `steps`, or none if it isn't on the road then.
pub fn Booking.road_used(self, steps: Span) -> Span? {
  var used: Span? = none
  for leg in @job.legs {
    road = leg.road_used(@delay, steps) else continue
    used = road.hull(used else road)
  }

  used
}

pub spec fn jobs_clash(a: Job, a_delay: Int, b: Job, b_delay: Int, gap: Int) -> Bool {
  any a_leg in a.legs {
    any b_leg in b.legs { legs_clash(a_leg, a_delay, b_leg, b_delay, gap) }
  }
}

spec fn is_blocked(booked: [Booking], job: Job, delay: Int, gap: Int) -> Bool {
  any other in booked { jobs_clash(other.job, other.delay, job, delay, gap) }
}

// Adds the delays at which `job` would clash with `other`.
fn add_clashing_delays(edit blocked: List<Span>, other: Booking, job: Job, gap: Meters) {
  claim every delay: Int {
    if delay >= 0 {
      covers(blocked, delay)
        == (covers(old blocked, delay) or jobs_clash(other.job, other.delay, job, delay, gap))
    }
  }

  for other_leg in other.job.legs {
    for leg in job.legs {
      span = clashing_delays(other_leg, other.delay, leg, gap)
      if span.last >= 0 { spans.add(edit blocked, span) }
    }
  }
}

// Waiting longer can bring a new clash, so the delays that work aren't one range, and a binary
// search wouldn't find the smallest.
fn smallest_delay(booked: [Booking], job: Job, gap: Meters) -> Int {
  claim result >= 0 and not is_blocked(booked, job, result, gap)
  claim every delay in 0..result { is_blocked(booked, job, delay, gap) }

  // There can be a clash for every pair of legs, which is too many to keep.
  claim never allocates

  var blocked = List<Span>()
  for at, other in booked {
    invariant every delay: Int {
      if delay >= 0 {
        covers(blocked, delay) == is_blocked(booked[..at], job, delay, gap)
      }
    }

    add_clashing_delays(edit blocked, other, job, gap)
  }

  spans.first_uncovered(blocked)
}

// There's a booking for each of the plan's jobs, in the same order. No job is lost, changed or
// brought forward, and fixed jobs never move.
pub spec fn keeps_jobs(bookings: [Booking], plan: Plan) -> Bool {
  bookings.size == plan.jobs.size and every i, booking in bookings {
    booking.job == plan.jobs[i]
      and booking.delay >= 0
      and if booking.job.priority is :fixed { booking.delay == 0 }
  }
}

// Any shorter delay would clash with a job above.
pub spec fn wastes_no_minute(bookings: [Booking], gap: Int) -> Bool {
  every i, booking in bookings {
    every shorter in 0..booking.delay { is_blocked(bookings[..i], booking.job, shorter, gap) }
  }
}

// Two crews are never sent into each other unless neither could be moved.
pub spec fn only_fixed_jobs_clash(bookings: [Booking], gap: Int) -> Bool {
  every i, b in bookings {
    every a in bookings[..i] {
      if jobs_clash(a.job, a.delay, b.job, b.delay, gap) {
        a.job.priority is :fixed and b.job.priority is :fixed
      }
    }
  }
}

pub fn revise(plan: Plan) -> List<Booking> {
  claim keeps_jobs(result, plan)
  claim wastes_no_minute(result, plan.gap)
  claim only_fixed_jobs_clash(result, plan.gap)
  claim terminates

  var booked = List<Booking>()
  for job in plan.jobs {
    delay = if job.is_fixed() { 0 } else { smallest_delay(booked, job, plan.gap) }
    booked.push(Booking { job, delay })
  }

  booked
}

fn Booking.blocks(self, job: Job, delay: Int, gap: Meters) -> Bool {
  claim result == jobs_clash(@job, @delay, job, delay, gap)

  @job.legs.any(own => job.legs.any(leg => is_clash(own, @delay, leg, delay, gap)))
}

// The names of the jobs above that a delayed job would clash with if it started a minute sooner.
pub fn waits_for(bookings: [Booking], index: Size, gap: Meters) -> List<Text> {
  require index < bookings.size

  spec waiting = bookings[index]
  claim if waiting.delay > 0 {
    result
      == bookings[..index]
        .filter(other => jobs_clash(other.job, other.delay, waiting.job, waiting.delay - 1, gap))
        .map(other => other.job.name)
  }

  // Every delay in a revised plan is explained, and no job is blamed where there's none.
  claim if wastes_no_minute(bookings, gap) { (result.size > 0) == (waiting.delay > 0) }

  booking = bookings[index]
  if booking.delay <= 0 { return [] }
  bookings[..index]
    .filter(other => other.blocks(booking.job, booking.delay - 1, gap))
    .map(other => other.job.name)
}
