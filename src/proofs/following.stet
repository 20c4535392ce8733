// Why the two ends of a meter decide whether a job is too soon at any point in it.

part of following

// The test that `Need.unmet_by` solves for the meter.
spec fn is_unmet(need: Need, meter: Int, delay: Int) -> Bool {
  need.meters.first <= meter <= need.meters.last
    and need.base + max(need.slope, 0) - need.scale * delay + need.slope * meter > 0
}

spec fn is_between(need: Need, departure: Edge, arrival: Edge, wait: Int) -> Bool {
  departure.scale > 0
    and arrival.scale > 0
    and need.scale == departure.scale * arrival.scale
    and need.base
      == departure.base * arrival.scale - arrival.base * departure.scale + need.scale * wait
    and need.slope == departure.slope * arrival.scale - arrival.slope * departure.scale
}

// How much more delay is needed at the spot, multiplied by both denominators.
spec fn shortfall(need: Need, spot: Spot, delay: Int) -> Int {
  (need.base - need.scale * delay) * spot.per_meter + need.slope * spot.units
}

proof fn no_time_is_missed(
  need: Need,
  departure: Edge,
  arrival: Edge,
  wait: Int,
  delay: Int,
  spot: Spot,
  leader_time: Instant,
  time: Instant,
) {
  require is_between(need, departure, arrival, wait)
  require spot.per_meter > 0, leader_time.per_minute > 0, time.per_minute > 0
  require outline.is_within(departure, :departure, spot, leader_time)
  require outline.is_within(arrival, :arrival, spot, time)
  require is_sooner(time, delay, leader_time, wait)
  claim shortfall(need, spot, delay) > 0

  // The shortfall is the sum of three waits, none of which is negative.
  left_early = -outline.time_past(departure, spot, leader_time)
  came_late = outline.time_past(arrival, spot, time)
  sooner = (leader_time.ticks + wait * leader_time.per_minute) * time.per_minute
    - (time.ticks + delay * time.per_minute) * leader_time.per_minute
  prove shortfall(need, spot, delay) * (leader_time.per_minute * time.per_minute)
    == left_early * (arrival.scale * time.per_minute)
      + came_late * (departure.scale * leader_time.per_minute)
      + sooner * (need.scale * spot.per_meter)
}

proof fn no_spot_is_missed(need: Need, meter: Int, delay: Int, spot: Spot) {
  require need.meters.first <= meter <= need.meters.last, is_in_meter(spot, meter)
  require shortfall(need, spot, delay) > 0
  claim is_unmet(need, meter, delay)
}

// A spot that's so near the worse end of the meter that the job is too soon there too.
spec fn worst_spot(need: Need, departure: Edge, arrival: Edge, meter: Int) -> Spot {
  per_meter = max(need.slope, -need.slope) + departure.scale + arrival.scale
  Spot {
    units: if need.slope > 0 { (meter + 1) * per_meter - 1 } else { meter * per_meter + 1 },
    per_meter,
  }
}

proof fn worst_spot_is_too_soon(
  need: Need,
  departure: Edge,
  arrival: Edge,
  wait: Int,
  meter: Int,
  delay: Int,
) {
  require is_between(need, departure, arrival, wait), is_unmet(need, meter, delay)

  spec spot = worst_spot(need, departure, arrival, meter)
  claim is_in_meter(spot, meter) and spot.units > meter * spot.per_meter
  claim is_sooner(
    outline.just_within(arrival, :arrival, spot),
    delay,
    outline.just_within(departure, :departure, spot),
    wait,
  )

  peak = need.base + max(need.slope, 0) - need.scale * delay + need.slope * meter
  outline.scaling_keeps_order(1, peak, spot.per_meter)
  nudges_fit(need, departure, arrival, wait, delay, spot)
}

proof fn nudges_fit(need: Need, departure: Edge, arrival: Edge, wait: Int, delay: Int, spot: Spot) {
  require is_between(need, departure, arrival, wait), spot.per_meter > 0
  require shortfall(need, spot, delay) >= departure.scale + arrival.scale
  claim is_sooner(
    outline.just_within(arrival, :arrival, spot),
    delay,
    outline.just_within(departure, :departure, spot),
    wait,
  )
}

proof fn edges_decide(
  need: Need,
  departure: Edge,
  arrival: Edge,
  meter: Int,
  leader: Job,
  leader_delay: Int,
  job: Job,
  delay: Int,
  minutes: Int,
) {
  require is_between(need, departure, arrival, leader_delay + minutes)
  require need.meters.first <= meter <= need.meters.last
  require outline.traces(departure, leader.legs, :departure, meter)
  require outline.traces(arrival, job.legs, :arrival, meter)
  claim too_soon_in(meter, leader, leader_delay, job, delay, minutes)
    == is_unmet(need, meter, delay)

  wait = leader_delay + minutes
  if is_unmet(need, meter, delay) {
    worst = worst_spot(need, departure, arrival, meter)
    worst_spot_is_too_soon(need, departure, arrival, wait, meter, delay)

    prove too_soon_at(worst, leader, leader_delay, job, delay, minutes)
  } else {
    prove every spot: Spot {
      every leader_leg in leader.legs {
        every leg in job.legs {
          every leader_time: Instant {
            every time: Instant {
              if is_in_meter(spot, meter)
                  and is_on(leader_leg, spot, leader_time)
                  and is_on(leg, spot, time) {
                not is_sooner(time, delay, leader_time, wait)
              }
            }
          }
        }
      }
    } by {
      if is_sooner(time, delay, leader_time, wait) {
        no_time_is_missed(need, departure, arrival, wait, delay, spot, leader_time, time)
        no_spot_is_missed(need, meter, delay, spot)
      }
    }
  }
}

spec fn works_in(job: Job, meter: Int) -> Bool {
  any leg in job.legs { meters_of(leg).first <= meter <= meters_of(leg).last }
}

proof fn spot_is_in_job(job: Job, spot: Spot, meter: Int) {
  require is_in_meter(spot, meter)
  claim every leg in job.legs {
    every now: Instant {
      if is_on(leg, spot, now) { meters_of(leg).first <= meter <= meters_of(leg).last }
    }
  } by {
    outline.spot_is_in_leg(leg, spot, now, meter)
  }
}

proof fn both_are_on(
  meter: Int,
  leader: Job,
  leader_delay: Int,
  job: Job,
  delay: Int,
  minutes: Int,
) {
  require too_soon_in(meter, leader, leader_delay, job, delay, minutes)
  claim works_in(leader, meter) and works_in(job, meter)

  prove every spot: Spot {
    if is_in_meter(spot, meter) and too_soon_at(spot, leader, leader_delay, job, delay, minutes) {
      works_in(leader, meter) and works_in(job, meter)
    }
  } by {
    spot_is_in_job(leader, spot, meter)
    spot_is_in_job(job, spot, meter)
  }
}

// Every point is in some meter, so none can slip between two of them.
proof fn some_meter_decides(leader: Job, leader_delay: Int, job: Job, minutes: Int) {
  claim every delay: Int {
    too_soon(leader, leader_delay, job, delay, minutes) == any meter: Int {
      too_soon_in(meter, leader, leader_delay, job, delay, minutes)
    }
  }

  prove every delay: Int {
    every spot: Spot {
      if too_soon_at(spot, leader, leader_delay, job, delay, minutes) {
        any meter: Int {
          too_soon_in(meter, leader, leader_delay, job, delay, minutes)
        }
      }
    }
  } by {
    below = spot.units.floor_div(spot.per_meter)
    prove is_in_meter(spot, below)  // Rounding down gives the meter that the spot is in.
    both_are_on(below, leader, leader_delay, job, delay, minutes)
  }
}

proof fn middle_is_in_job(job: Job, meter: Int) {
  require works_in(job, meter)
  claim is_ever_on(job, Spot { units: 2 * meter + 1, per_meter: 2 })

  prove every leg in job.legs {
    if meters_of(leg).first <= meter <= meters_of(leg).last {
      any now: Instant { is_on(leg, Spot { units: 2 * meter + 1, per_meter: 2 }, now) }
    }
  } by {
    outline.middle_is_reached(leg, meter)
  }
}

proof fn sharing_needs_a_meter(a: Job, b: Job) {
  claim every meter: Int {
    if works_in(a, meter) and works_in(b, meter) {
      any spot: Spot { is_ever_on(a, spot) and is_ever_on(b, spot) }
    }
  } by {
    middle_is_in_job(a, meter)
    middle_is_in_job(b, meter)  // The same spot does for both.
  }

  claim every spot: Spot {
    if is_ever_on(a, spot) and is_ever_on(b, spot) {
      any meter: Int { works_in(a, meter) and works_in(b, meter) }
    }
  } by {
    below = spot.units.floor_div(spot.per_meter)
    spot_is_in_job(a, spot, below)
    spot_is_in_job(b, spot, below)
    prove works_in(a, below) and works_in(b, below)
  }
}

proof fn earlier_leg_is_sooner(
  leg: Leg,
  time: Instant,
  delay: Int,
  later: Leg,
  later_time: Instant,
  wait: Int,
) {
  require geometry.is_under_way(leg, 0, time), geometry.is_under_way(later, 0, later_time)
  require leg.end.minute + delay <= later.start.minute + wait
  claim is_sooner(time, delay, later_time, wait)
}

proof fn working_first_is_too_soon(
  leader: Job,
  leader_delay: Int,
  job: Job,
  delay: Int,
  minutes: Int,
) {
  spec works_first = job.finish().minute + delay <= leader.start().minute + leader_delay + minutes
  claim every spot: Spot {
    if works_first and is_ever_on(leader, spot) and is_ever_on(job, spot) {
      too_soon(leader, leader_delay, job, delay, minutes)
    }
  }

  plan.legs_are_in_order(leader.legs)
  plan.legs_are_in_order(job.legs)
  prove every spot: Spot {
    every leader_leg in leader.legs {
      every leg in job.legs {
        every leader_time: Instant {
          every time: Instant {
            if works_first and is_on(leader_leg, spot, leader_time) and is_on(leg, spot, time) {
              too_soon_at(spot, leader, leader_delay, job, delay, minutes)
            }
          }
        }
      }
    }
  } by {
    earlier_leg_is_sooner(leg, time, delay, leader_leg, leader_time, leader_delay + minutes)
  }
}
