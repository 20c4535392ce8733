// Explains a delay, by the jobs that rule out a shorter one. The report calls this "Waits for".

import ./booking { Booking }
import ./geometry { Meters }
import ./plan { Follow }
import ./promises { holds_up }
import ./schedule { blocks, delay_to_follow }

// Whether the job at `above` keeps the one at `index` from having this delay.
fn is_in_the_way(
  bookings: [Booking],
  above: Size,
  index: Size,
  delay: Int,
  follows: [Follow],
  gap: Meters,
) -> Bool {
  require above < index < bookings.size, delay >= 0
  claim result == holds_up(bookings, above, index, delay, follows, gap)

  job = bookings[index].job
  if blocks(bookings[above], job, delay, gap) { return true }
  for follow in follows {
    is_this_pair = follow.follower == index and follow.leader == above
    if is_this_pair and delay_to_follow(bookings, job, follow) > delay { return true }
  }

  false
}

// The names of the jobs above that a delayed job would clash with, or follow too soon, if it
// had one unit less of delay.
pub fn waits_for(bookings: [Booking], index: Size, follows: [Follow], gap: Meters) -> List<Text> {
  require index < bookings.size

  spec waiting = bookings[index]
  claim if waiting.delay > 0 {
    result
      == range_list(0, index)
        .filter(above => {
          holds_up(bookings, above, index, waiting.delay - waiting.job.delay_unit, follows, gap)
        })
        .map(above => bookings[above].job.name)
  }

  // Every delay in a revised plan is explained, and no job is blamed where there's none.
  claim if promises.delays_are_rounded(bookings)
      and promises.delays_are_smallest(bookings, follows, gap) {
    (result.size > 0) == (waiting.delay > 0)
  }

  if bookings[index].delay <= 0 { return [] }
  shorter = bookings[index].delay - bookings[index].job.delay_unit
  own = follows.filter(follow => follow.follower == index)
  var names = List<Text>()
  for above in 0..index {
    invariant names
      == range_list(0, above)
        .filter(done => holds_up(bookings, done, index, shorter, follows, gap))
        .map(done => bookings[done].job.name)

    prove holds_up(bookings, above, index, shorter, own, gap)
      == holds_up(bookings, above, index, shorter, follows, gap)
    if is_in_the_way(bookings, above, index, shorter, own, gap) {
      names.push(bookings[above].job.name)
    }
  }

  names
}
