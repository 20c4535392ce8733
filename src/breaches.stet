// Finds the follow lines that a plan breaks.

import ./following
import ./plan { Follow }
import ./schedule { Booking }
import ./spans { Span }

// `meters` runs from the lowest meter in which the follower is too soon to the highest.
pub data Breach { follow: Follow, minutes_too_soon: Int, meters: Span }

// Returns none if the line is kept.
fn Breach.of(follow: Follow, bookings: [Booking]) -> Breach? {
  leader = bookings[follow.leader]
  Booking { job, delay } = bookings[follow.follower]
  meters = try following.meters_too_soon(leader.job, leader.delay, job, delay, follow.minutes)
  Breach {
    follow,
    minutes_too_soon: schedule.delay_to_follow(bookings, job, follow) - delay,
    meters,
  }
}

// Returns the broken lines, in order of their followers and then their leaders.
pub fn find(bookings: [Booking], follows: [Follow]) -> List<Breach> {
  follows
    .sorted_by(follow => (follow.follower, follow.leader))
    .filter_map(follow => Breach.of(follow, bookings))
}
