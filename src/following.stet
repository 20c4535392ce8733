// Whether one job keeps far enough behind another, at every point of the road that they share.

part proofs/following

import ./geometry { Instant, Leg, Minute, meters_of }
import ./outline { Edge, Outline, Spot, is_in_meter, is_on }
import ./plan { Job }
import ./spans { Span }

// Whether a + a_more < b + b_more, in minutes, multiplied out.
pub spec fn is_sooner(a: Instant, a_more: Int, b: Instant, b_more: Int) -> Bool {
  (a.ticks + a_more * a.per_minute) * b.per_minute
    < (b.ticks + b_more * b.per_minute) * a.per_minute
}

// The job is on this spot before, or less than `minutes` after, some time at which its leader is.
pub spec fn too_soon_at(
  spot: Spot,
  leader: Job,
  leader_delay: Int,
  job: Job,
  delay: Int,
  minutes: Int,
) -> Bool {
  opaque

  any leader_leg in leader.legs {
    any leg in job.legs {
      any leader_time: Instant {
        any time: Instant {
          is_on(leader_leg, spot, leader_time)
            and is_on(leg, spot, time)
            and is_sooner(time, delay, leader_time, leader_delay + minutes)
        }
      }
    }
  }
}

// What it is to follow too soon. Every claim about the order of work comes down to this.
pub spec fn too_soon(leader: Job, leader_delay: Int, job: Job, delay: Int, minutes: Int) -> Bool {
  opaque

  any spot: Spot { too_soon_at(spot, leader, leader_delay, job, delay, minutes) }
}

pub spec fn too_soon_in(
  meter: Int,
  leader: Job,
  leader_delay: Int,
  job: Job,
  delay: Int,
  minutes: Int,
) -> Bool {
  opaque

  any spot: Spot {
    is_in_meter(spot, meter) and too_soon_at(spot, leader, leader_delay, job, delay, minutes)
  }
}

// To keep behind its leader at the point x of `meters`, a job needs a delay of
// `(base + slope * x) / scale` minutes.
data Need { meters: Span, base: i128, slope: i128, scale: i128 }

// The follower may arrive `wait` minutes after the leader's planned departure.
fn Need.between(departure: Edge, arrival: Edge, wait: Int) -> Need {
  scale = i128(departure.scale) * arrival.scale
  Need {
    meters: departure.meters.intersection(arrival.meters),
    base: i128(departure.base) * arrival.scale
      - i128(arrival.base) * departure.scale
      + scale * wait,
    slope: i128(departure.slope) * arrival.scale - i128(arrival.slope) * departure.scale,
    scale,
  }
}

// The meters in which this delay isn't enough. In each, the need is greatest at one of its ends.
fn Need.unmet_by(self, delay: Int) -> Span {
  claim every meter: Int { result.has(meter) == is_unmet(self, meter, delay) }

  @meters.where_positive(@base + max(@slope, 0) - @scale * delay, @slope)
}

fn Need.least_delay(self) -> Int {
  require @scale > 0 and not @meters.is_empty()
  claim every delay: Int {
    every meter: Int {
      if is_unmet(self, meter, delay) { delay < result }
    }
  }

  claim every delay: Int {
    if delay < result {
      is_unmet(self, @meters.first, delay) or is_unmet(self, @meters.last, delay)
    }
  }

  worst = if @slope > 0 { @meters.last + 1 } else { @meters.first }
  Int((@base + @slope * worst + @scale - 1).floor_div(@scale))
}

// Walks up the road that both crews are on, from each corner of either outline to the next. Trying
// every pair of legs would take too long for a crew that goes back and forth.
fn needs(leader: Job, leader_delay: Int, job: Job, minutes: Minute) -> List<Need> {
  claim every need in result { need.scale > 0 and not need.meters.is_empty() }
  claim every delay: Int {
    every meter: Int {
      too_soon_in(meter, leader, leader_delay, job, delay, minutes)
        == any need in result { is_unmet(need, meter, delay) }
    }
  }

  departures = Outline.of(leader, :departure)
  arrivals = Outline.of(job, :arrival)
  shared = departures.meters().intersection(arrivals.meters())
  prove every meter: Int {
    every delay: Int {
      if too_soon_in(meter, leader, leader_delay, job, delay, minutes) { shared.has(meter) }
    }
  } by {
    both_are_on(meter, leader, leader_delay, job, delay, minutes)
  }

  var found = List<Need>(), next = shared.first
  while next <= shared.last {
    decreases shared.last + 1 - next
    invariant every delay: Int {
      every meter: Int {
        (meter < next and too_soon_in(meter, leader, leader_delay, job, delay, minutes))
          == any need in found { is_unmet(need, meter, delay) }
      }
    }

    departure = departures.edge_from(next)
    arrival = arrivals.edge_from(next)
    need = Need.between(departure, arrival, leader_delay + minutes)
    prove every meter in next..=need.meters.last {
      every delay: Int {
        too_soon_in(meter, leader, leader_delay, job, delay, minutes)
          == is_unmet(need, meter, delay)
      }
    } by {
      outline.order_is_ignored(departure, departures.legs, leader.legs, :departure, meter)

      // The same holds of the follower's side.
      outline.order_is_ignored(arrival, arrivals.legs, job.legs, :arrival, meter)
      edges_decide(need, departure, arrival, meter, leader, leader_delay, job, delay, minutes)
    }

    found.push(need)
    next = need.meters.last + 1
  }

  found
}

pub spec fn is_ever_on(job: Job, spot: Spot) -> Bool {
  any leg in job.legs {
    any now: Instant { is_on(leg, spot, now) }
  }
}

pub fn share_road(a: Job, b: Job) -> Bool {
  claim result == any spot: Spot { is_ever_on(a, spot) and is_ever_on(b, spot) } by {
    sharing_needs_a_meter(a, b)
  }

  shared = Outline.of(a, :arrival).meters().intersection(Outline.of(b, :arrival).meters())
  prove if not shared.is_empty() { works_in(a, shared.first) and works_in(b, shared.first) }
  not shared.is_empty()
}

// The smallest delay that keeps `job` the given minutes behind `leader`. Any longer one does too.
pub fn least_delay(leader: Job, leader_delay: Int, job: Job, minutes: Minute) -> Int {
  claim result >= 0
  claim every delay: Int {
    if delay >= 0 {
      too_soon(leader, leader_delay, job, delay, minutes) == (delay < result)
    }
  }

  // Whatever the routes, it isn't sent to do all its work before its leader's has had time to cure.
  claim if any spot: Spot { is_ever_on(leader, spot) and is_ever_on(job, spot) } {
    job.finish().minute + result > leader.start().minute + leader_delay + minutes
  } by {
    working_first_is_too_soon(leader, leader_delay, job, result, minutes)
  }

  proof some_meter_decides(leader, leader_delay, job, minutes)
  all = needs(leader, leader_delay, job, minutes)
  var least = 0
  for at, need in all {
    invariant every delay: Int {
      every meter: Int {
        every done in all[..at] {
          if is_unmet(done, meter, delay) { delay < least }
        }
      }
    }

    invariant every delay in 0..least { too_soon(leader, leader_delay, job, delay, minutes) }

    least = max(least, need.least_delay())
  }

  least
}

// From the lowest to the highest meter in which `job` is too soon, or none if it never is.
pub fn meters_too_soon(
  leader: Job,
  leader_delay: Int,
  job: Job,
  delay: Int,
  minutes: Minute,
) -> Span? {
  claim (result is not none) == too_soon(leader, leader_delay, job, delay, minutes)
  claim if result is some(meters) {
    too_soon_in(meters.first, leader, leader_delay, job, delay, minutes)
      and too_soon_in(meters.last, leader, leader_delay, job, delay, minutes)
      and every meter: Int {
        if too_soon_in(meter, leader, leader_delay, job, delay, minutes) { meters.has(meter) }
      }
  }

  proof some_meter_decides(leader, leader_delay, job, minutes)
  all = needs(leader, leader_delay, job, minutes)
  var found: Span? = none
  for at, need in all {
    invariant every meter: Int {
      every done in all[..at] {
        if is_unmet(done, meter, delay) { found is some(meters) and meters.has(meter) }
      }
    }

    invariant if found is some(meters) {
      too_soon_in(meters.first, leader, leader_delay, job, delay, minutes)
        and too_soon_in(meters.last, leader, leader_delay, job, delay, minutes)
    }

    unmet = need.unmet_by(delay)
    if not unmet.is_empty() { found = unmet.hull(found else unmet) }
  }

  found
}
