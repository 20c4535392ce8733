// Delays each job just enough to clear the jobs above it, and to keep behind its leaders.
// promises.stet has the rules that the result is judged by.

part proofs/schedule

import ./booking { Booking }
import ./following { too_soon }
import ./geometry { Leg, Meters, clashing_delays, legs_clash }
import ./plan { Follow, Job, Plan }
import ./promises { allows_delay, holds_up, jobs_clash }

pub fn as_planned(plan: Plan) -> List<Booking> { plan.jobs.map(job => Booking { job, delay: 0 }) }

// Moves `job` on from `delay`, past each clash with one leg of another job that it comes upon.
// Rounding each move, and not just the last, lets one round of the search pass a queue of jobs.
fn push_past_leg(other: Leg, other_delay: Int, job: Job, delay: Int, gap: Meters) -> Int {
  claim result >= delay
  claim result == delay or allows_delay(job, result)
  claim every passed in delay..result {
    if passed == delay or allows_delay(job, passed) {
      any leg in job.legs { legs_clash(other, other_delay, leg, passed, gap) }
    }
  }

  claim if result == delay {
    every leg in job.legs { not legs_clash(other, other_delay, leg, delay, gap) }
  }

  // As the job moves later, it's the earlier legs that come level with the other one.
  proof plan.legs_are_in_order(job.legs)
  (_, begun) = job.legs_in(delay, other.steps(other_delay))
  var later = delay
  for i in reverse 0..begun {
    invariant later >= delay and every passed in delay..later {
      if passed == delay or allows_delay(job, passed) {
        any leg in job.legs { legs_clash(other, other_delay, leg, passed, gap) }
      }
    }

    invariant if later == delay {
      every j in i..job.legs.size { not legs_clash(other, other_delay, job.legs[j], delay, gap) }
    }

    leg = job.legs[i]
    if leg.end.minute + later <= other.start.minute + other_delay { break }
    blocked = clashing_delays(other, other_delay, leg, gap)
    if blocked.has(later) { later = (blocked.last + 1).round_up(job.delay_unit) }
  }

  later
}

// Moves `job` on from `delay`, past its clashes with each leg of another booking in turn. Moving on
// may bring a new clash with a leg that has been passed, so the delay is only known to be clear if
// it hasn't changed.
fn push_past_booking(other: Booking, job: Job, delay: Int, gap: Meters) -> Int {
  claim result >= delay
  claim result == delay or allows_delay(job, result)
  claim every passed in delay..result {
    if allows_delay(job, passed) { jobs_clash(other.job, other.delay, job, passed, gap) }
  }

  claim (result > delay) == jobs_clash(other.job, other.delay, job, delay, gap)
  claim if result > delay { delay < other.job.finish().minute + other.delay }

  proof plan.legs_are_in_order(job.legs)
  (over, _) = other.job.legs_in(other.delay, job.steps(delay))
  var later = delay
  for i in over..other.job.legs.size {
    leg = other.job.legs[i]
    if job.finish().minute + later <= leg.start.minute + other.delay { break }
    later = push_past_leg(leg, other.delay, job, later, gap)
  }

  later
}

// Whether `job` would clash with the other booking, if it had this delay.
pub fn blocks(other: Booking, job: Job, delay: Int, gap: Meters) -> Bool {
  claim result == jobs_clash(other.job, other.delay, job, delay, gap)

  push_past_booking(other, job, delay, gap) > delay
}

// Waiting longer can bring a new clash, so the delays that work aren't one range, and a binary
// search wouldn't find the smallest.
fn smallest_delay(booked: [Booking], job: Job, least: Int, gap: Meters) -> Int {
  require least >= 0
  claim result >= least and not is_blocked(booked, job, result, gap)
  claim allows_delay(job, result)
  claim every delay in least..result {
    if allows_delay(job, delay) { is_blocked(booked, job, delay, gap) }
  }

  // There can be a clash for every pair of legs, which is too many to keep.
  claim never allocates

  var delay = least.round_up(job.delay_unit)
  loop {
    decreases max(last_finish(booked) - delay, 0)

    tried = delay
    for at, other in booked {
      invariant delay >= tried and allows_delay(job, delay)

      // Every allowed delay that has been passed over is blocked.
      invariant every passed in least..delay {
        if allows_delay(job, passed) { is_blocked(booked, job, passed, gap) }
      }

      // A delay that stays put is clear so far, and one can only move while some job is unfinished.
      invariant if delay == tried {
        not is_blocked(booked[..at], job, tried, gap)
      } else {
        tried < last_finish(booked)
      }

      delay = push_past_booking(other, job, delay, gap)
    }

    if delay == tried { return delay }
  }
}

// The smallest delay that keeps `job`, the line's follower, behind its leader. The job is passed in
// because `revise` asks before it's booked, when `bookings` holds only the jobs above it.
pub fn delay_to_follow(bookings: [Booking], job: Job, follow: Follow) -> Int {
  leader = bookings[follow.leader]
  following.least_delay(leader.job, leader.delay, job, follow.minutes)
}

// The smallest delay that keeps the next job to be booked behind all its leaders.
fn delay_to_follow_all(booked: [Booking], job: Job, follows: [Follow]) -> Int {
  claim result >= 0
  claim every delay: Int {
    if delay >= 0 {
      follows_too_soon(booked, job, delay, follows) == (delay < result)
    }
  }

  var least = 0
  for follow in follows {
    if follow.follower == booked.size { least = max(least, delay_to_follow(booked, job, follow)) }
  }

  least
}

pub fn revise(plan: Plan) -> List<Booking> {
  claim promises.keeps_jobs(result, plan)
  claim promises.delays_are_rounded(result)
  claim promises.delays_are_smallest(result, plan.follows, plan.gap)
  claim promises.only_fixed_jobs_clash(result, plan.gap)
  claim promises.only_fixed_jobs_are_too_soon(result, plan.follows)
  claim terminates

  // However it's rounded, a job that nothing holds up isn't kept waiting.
  claim every i, booking in result {
    booking.delay == 0
      or any above in 0..i { holds_up(result, above, i, 0, plan.follows, plan.gap) }
  }

  var booked = List<Booking>()
  for job in plan.jobs {
    delay = if job.is_fixed() {
      0
    } else {
      // In order of time, one round of the search can pass a whole queue of jobs.
      smallest_delay(
        booked.sorted_by(other => other.job.start().minute + other.delay),
        job,
        delay_to_follow_all(booked, job, plan.follows),
        plan.gap,
      )
    }

    booked.push(Booking { job, delay })
  }

  booked
}
