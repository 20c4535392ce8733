// Finds the follow lines that a plan breaks.

import ./booking { Booking }
import ./following { too_soon, too_soon_in }
import ./plan { Follow }
import ./promises { is_broken }
import ./schedule
import ./spans { Span }

// `meters` runs from the lowest meter in which the follower is too soon to the highest.
pub data Breach { follow: Follow, minutes_too_soon: Int, meters: Span }

// The follower has to move by just the minutes given. It's too soon in the first and the last of
// the meters, and nowhere outside them.
pub spec fn is_exact(breach: Breach, bookings: [Booking]) -> Bool {
  opaque

  leader = bookings.get(breach.follow.leader) else return false
  Booking { job, delay } = bookings.get(breach.follow.follower) else return false
  minutes = breach.follow.minutes
  enough = delay + breach.minutes_too_soon
  breach.minutes_too_soon > 0
    and not too_soon(leader.job, leader.delay, job, enough, minutes)
    and (every shorter in delay..enough {
      too_soon(leader.job, leader.delay, job, shorter, minutes)
    })
    and too_soon_in(breach.meters.first, leader.job, leader.delay, job, delay, minutes)
    and too_soon_in(breach.meters.last, leader.job, leader.delay, job, delay, minutes)
    and every meter: Int {
      if too_soon_in(meter, leader.job, leader.delay, job, delay, minutes) {
        breach.meters.first <= meter <= breach.meters.last
      }
    }
}

// Returns none if the line is kept.
fn Breach.of(follow: Follow, bookings: [Booking]) -> Breach? {
  require bookings[follow.follower].delay >= 0
  claim (result is not none) == is_broken(follow, bookings)
  claim if result is some(breach) { breach.follow == follow and is_exact(breach, bookings) }

  leader = bookings[follow.leader]
  Booking { job, delay } = bookings[follow.follower]
  meters = try following.meters_too_soon(leader.job, leader.delay, job, delay, follow.minutes)
  Breach {
    follow,
    minutes_too_soon: schedule.delay_to_follow(bookings, job, follow) - delay,
    meters,
  }
}

// Each broken line has one entry, and no other line has any.
pub spec fn lists_exactly(found: [Breach], bookings: [Booking], follows: [Follow]) -> Bool {
  found.size == follows.count(follow => is_broken(follow, bookings))
    and (every breach in found {
      follows.has(breach.follow)
        and is_broken(breach.follow, bookings)
        and is_exact(breach, bookings)
    })
    and every follow in follows {
      if is_broken(follow, bookings) {
        any breach in found { breach.follow == follow }
      }
    }
}

// Returns the broken lines, in order of their followers and then their leaders.
pub fn find(bookings: [Booking], follows: [Follow]) -> List<Breach> {
  claim lists_exactly(result, bookings, follows)

  var found = List<Breach>()
  for at, follow in follows {
    invariant lists_exactly(found, bookings, follows[..at])

    found.push(Breach.of(follow, bookings) else continue)
  }

  found.sort_by(breach => (breach.follow.follower, breach.follow.leader))
  found
}
