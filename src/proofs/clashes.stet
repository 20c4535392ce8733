// Why a list that's exact step by step has just the pairs of crews that clash at some instant.
//
// One crew has no delay here, which keeps the step's number within an Int.

part of clashes

proof fn some_step_clashes(a: Booking, b: Booking, gap: Int) {
  require a.delay == 0, promises.jobs_clash(a.job, 0, b.job, b.delay, gap)
  claim any step: Int { clash_in(step, a, b, gap) }

  prove every a_leg in a.job.legs {
    every b_leg in b.job.legs {
      if geometry.legs_clash(a_leg, 0, b_leg, b.delay, gap) {
        any step: Int { legs_clash_in(step, a_leg, 0, b_leg, b.delay, gap) }
      }
    }
  } by {
    geometry.clash_has_a_step(a_leg, b_leg, b.delay, gap)
  }
}

pub proof fn pair_is_listed(
  clashes: [Clash],
  bookings: [Booking],
  gap: Int,
  upper: Int,
  lower: Int,
) {
  require lists_exactly(clashes, bookings, gap), 0 <= upper < lower < bookings.size
  require bookings[upper].delay == 0
  claim lists_pair(clashes, upper, lower)
    == promises.jobs_clash(bookings[upper].job, 0, bookings[lower].job, bookings[lower].delay, gap)

  a = bookings[upper]
  b = bookings[lower]
  if clashes.first_where(clash => clash.upper == upper and clash.lower == lower) is some(clash) {
    prove lists(clashes, upper, lower, clash.steps.first)
  }

  if promises.jobs_clash(a.job, 0, b.job, b.delay, gap) { some_step_clashes(a, b, gap) }
}

// The step in which a leg starts. One past the last leg, it's the step after the job.
spec fn first_step(booking: Booking, leg: Int) -> Int {
  legs = booking.job.legs
  minute = if 0 <= leg < legs.size {
    legs[leg].start.minute
  } else {
    legs[legs.size - 1].end.minute
  }

  100 * (minute + booking.delay)
}
