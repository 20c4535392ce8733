// Whether one job keeps far enough behind another, at every point of the road that they share.

import ./geometry { Instant, Minute }
import ./outline { Edge, Outline, Spot, is_on }
import ./plan { Job }
import ./spans { Span }

// Whether a + a_more < b + b_more, in minutes, multiplied out.
pub spec fn is_sooner(a: Instant, a_more: Int, b: Instant, b_more: Int) -> Bool {
  (a.ticks + a_more * a.per_minute) * b.per_minute
    < (b.ticks + b_more * b.per_minute) * a.per_minute
}

// The job is on this spot before, or less than `minutes` after, some time at which its leader is.
pub spec fn too_soon_at(
  spot: Spot,
  leader: Job,
  leader_delay: Int,
  job: Job,
  delay: Int,
  minutes: Int,
) -> Bool {
  opaque

  any leader_leg in leader.legs {
    any leg in job.legs {
      any leader_time: Instant {
        any time: Instant {
          is_on(leader_leg, spot, leader_time)
            and is_on(leg, spot, time)
            and is_sooner(time, delay, leader_time, leader_delay + minutes)
        }
      }
    }
  }
}

// What it is to follow too soon. Every claim about the order of work comes down to this.
pub spec fn too_soon(leader: Job, leader_delay: Int, job: Job, delay: Int, minutes: Int) -> Bool {
  opaque

  any spot: Spot { too_soon_at(spot, leader, leader_delay, job, delay, minutes) }
}

// To keep behind its leader at the point x of `meters`, a job needs a delay of
// `(base + slope * x) / scale` minutes.
data Need { meters: Span, base: i128, slope: i128, scale: i128 }

// The follower may arrive `wait` minutes after the leader's planned departure.
fn Need.between(departure: Edge, arrival: Edge, wait: Int) -> Need {
  scale = i128(departure.scale) * arrival.scale
  Need {
    meters: departure.meters.intersection(arrival.meters),
    base: i128(departure.base) * arrival.scale
      - i128(arrival.base) * departure.scale
      + scale * wait,
    slope: i128(departure.slope) * arrival.scale - i128(arrival.slope) * departure.scale,
    scale,
  }
}

// The meters in which this delay isn't enough. In each, the need is greatest at one of its ends.
fn Need.unmet_by(self, delay: Int) -> Span {
  @meters.where_positive(@base + max(@slope, 0) - @scale * delay, @slope)
}

fn Need.least_delay(self) -> Int {
  worst = if @slope > 0 { @meters.last + 1 } else { @meters.first }
  Int((@base + @slope * worst + @scale - 1).floor_div(@scale))
}

// Walks up the road that both crews are on, from each corner of either outline to the next. Trying
// every pair of legs would take too long for a crew that goes back and forth.
fn needs(leader: Job, leader_delay: Int, job: Job, minutes: Minute) -> List<Need> {
  departures = Outline.of(leader, :departure)
  arrivals = Outline.of(job, :arrival)
  shared = departures.meters().intersection(arrivals.meters())
  var found = List<Need>(), meter = shared.first
  while meter <= shared.last {
    need =
      Need.between(departures.edge_from(meter), arrivals.edge_from(meter), leader_delay + minutes)
    found.push(need)
    meter = need.meters.last + 1
  }

  found
}

pub fn share_road(a: Job, b: Job) -> Bool {
  not Outline.of(a, :arrival).meters().intersection(Outline.of(b, :arrival).meters()).is_empty()
}

// The smallest delay that keeps `job` the given minutes behind `leader`. Any longer one does too.
pub fn least_delay(leader: Job, leader_delay: Int, job: Job, minutes: Minute) -> Int {
  claim result >= 0
  claim every delay: Int {
    if delay >= 0 {
      too_soon(leader, leader_delay, job, delay, minutes) == (delay < result)
    }
  }

  var least = 0
  for need in needs(leader, leader_delay, job, minutes) { least = max(least, need.least_delay()) }
  least
}

// From the lowest to the highest meter in which `job` is too soon, or none if it never is.
pub fn meters_too_soon(
  leader: Job,
  leader_delay: Int,
  job: Job,
  delay: Int,
  minutes: Minute,
) -> Span? {
  var found: Span? = none
  for need in needs(leader, leader_delay, job, minutes) {
    unmet = need.unmet_by(delay)
    if not unmet.is_empty() { found = unmet.hull(found else unmet) }
  }

  found
}
