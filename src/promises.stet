// The rules that a revised plan is judged by. `schedule.revise` is proved to keep them, and none of
// them runs. They rest on `legs_clash` and `too_soon`, which say what a clash and "too soon" are.
//
// They spell out some things that the code has helpers for, such as `Job.is_fixed`, so that one
// slip can't change both.

import ./booking { Booking }
import ./following { too_soon }
import ./geometry { legs_clash }
import ./plan { Follow, Job, Plan }

pub spec fn jobs_clash(a: Job, a_delay: Int, b: Job, b_delay: Int, gap: Int) -> Bool {
  any a_leg in a.legs {
    any b_leg in b.legs { legs_clash(a_leg, a_delay, b_leg, b_delay, gap) }
  }
}

pub spec fn allows_delay(job: Job, delay: Int) -> Bool { delay % job.delay_unit == 0 }

// There's a booking for each of the plan's jobs, in the same order. No job is lost, changed or
// brought forward, and fixed jobs never move.
pub spec fn keeps_jobs(bookings: [Booking], plan: Plan) -> Bool {
  bookings.size == plan.jobs.size and every i, booking in bookings {
    booking.job == plan.jobs[i]
      and booking.delay >= 0
      and if booking.job.priority is :fixed { booking.delay == 0 }
  }
}

// With this delay, the job at `index` would clash with the one at `above`, or follow it too soon.
pub spec fn holds_up(
  bookings: [Booking],
  above: Int,
  index: Int,
  delay: Int,
  follows: [Follow],
  gap: Int,
) -> Bool {
  other = bookings.get(above) else return false
  booking = bookings.get(index) else return false
  jobs_clash(other.job, other.delay, booking.job, delay, gap) or any follow in follows {
    follow.follower == index
      and follow.leader == above
      and too_soon(other.job, other.delay, booking.job, delay, follow.minutes)
  }
}

// With any shorter delay that it allows, a job would clash with one above it or follow a leader
// too soon.
pub spec fn delays_are_smallest(bookings: [Booking], follows: [Follow], gap: Int) -> Bool {
  every i, booking in bookings {
    every shorter in 0..booking.delay {
      if allows_delay(booking.job, shorter) {
        any above in 0..i { holds_up(bookings, above, i, shorter, follows, gap) }
      }
    }
  }
}

pub spec fn delays_are_rounded(bookings: [Booking]) -> Bool {
  every booking in bookings { allows_delay(booking.job, booking.delay) }
}

// In these bookings, the follower reaches some point too soon after its leader.
pub spec fn is_broken(follow: Follow, bookings: [Booking]) -> Bool {
  leader = bookings.get(follow.leader) else return false
  follower = bookings.get(follow.follower) else return false
  too_soon(leader.job, leader.delay, follower.job, follower.delay, follow.minutes)
}

// No crew is sent in too soon unless it couldn't be moved.
pub spec fn only_fixed_jobs_are_too_soon(bookings: [Booking], follows: [Follow]) -> Bool {
  every follow in follows {
    if is_broken(follow, bookings) { bookings[follow.follower].job.priority is :fixed }
  }
}

// Two crews are never sent into each other unless neither could be moved.
pub spec fn only_fixed_jobs_clash(bookings: [Booking], gap: Int) -> Bool {
  every i, b in bookings {
    every a in bookings[..i] {
      if jobs_clash(a.job, a.delay, b.job, b.delay, gap) {
        a.job.priority is :fixed and b.job.priority is :fixed
      }
    }
  }
}
