// A job and the delay that it's been given.

import ./plan { Job }
import ./spans { Span }
import ./stretches { Stretch }

// A job, moved later as a whole by `delay` minutes.
pub data Booking { job: Job, delay: Int }

// The road that the crew occupies at some time in `steps`, or none if it isn't on the road then.
pub fn Booking.road_used(self, steps: Span) -> Stretch? {
  var used: Stretch? = none
  (from, to) = @job.legs_in(@delay, steps)
  for leg in @job.legs[from..to] {
    road = leg.road_used(@delay, steps) else continue
    used = road.hull(used else road)
  }

  used
}
