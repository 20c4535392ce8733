// Why the edge of the first leg on a meter is the edge of the whole job there.

part of outline

// Each leg comes after those before it in the list, or for departures, before them.
spec fn are_in_turn(legs: [Leg], side: Side) -> Bool {
  every later in 0..legs.size {
    every earlier in 0..later { is_hidden_by(legs[later], legs[earlier], side) }
  }
}

spec fn is_hidden_by(leg: Leg, other: Leg, side: Side) -> Bool {
  if side is :arrival {
    other.end.minute <= leg.start.minute
  } else {
    leg.end.minute <= other.start.minute
  }
}

spec fn are_covered(legs: [Leg], covered: [Span]) -> Bool {
  covered.size <= legs.size and every at, meters in covered {
    every meter: Int {
      meters.has(meter) == any i in 0..=at { meters_of(legs[i]).has(meter) }
    }
  }
}

// The edge lies along the one that `edge_of` gives for this meter.
spec fn lies_along(edge: Edge, leg: Leg, side: Side, meter: Int) -> Bool {
  if meters_of(leg).has(meter) {
    own = edge_of(leg, side, meter)
    edge.base == own.base and edge.slope == own.slope and edge.scale == own.scale
  } else {
    false
  }
}

pub proof fn scaling_keeps_order(a: Int, b: Int, factor: Int) {
  require factor > 0
  claim (a * factor < b * factor) == (a < b) and (a * factor <= b * factor) == (a <= b)
}

pub proof fn spot_is_in_leg(leg: Leg, spot: Spot, now: Instant, meter: Int) {
  require is_on(leg, spot, now), is_in_meter(spot, meter)
  claim meters_of(leg).first <= meter <= meters_of(leg).last

  scale = (leg.end.minute - leg.start.minute) * now.per_minute
  near_end = scaled_position(leg, 0, now)
  low = min(leg.start.meter, leg.end.meter)
  high = max(leg.start.meter, leg.end.meter)
  prove low * scale <= near_end <= high * scale
  scaling_keeps_order(low * spot.per_meter, spot.units, scale)
  scaling_keeps_order(spot.units, (high + leg.length) * spot.per_meter, scale)
}

proof fn leg_is_within(edge: Edge, leg: Leg, side: Side, meter: Int, spot: Spot, now: Instant) {
  require lies_along(edge, leg, side, meter), is_on(leg, spot, now)
  claim is_within(edge, side, spot, now)
}

spec fn corner_of(leg: Leg, side: Side) -> Point {
  if side is :arrival { leg.start } else { leg.end }
}

// How far the spot is from the road that the crew stands on at the corner, in the spot's units.
spec fn distance_out(leg: Leg, side: Side, meter: Int, spot: Spot) -> Int {
  near_end = corner_of(leg, side).meter
  if meter < near_end {
    near_end * spot.per_meter - spot.units
  } else if meter >= near_end + leg.length {
    spot.units - (near_end + leg.length) * spot.per_meter
  } else {
    0
  }
}

// The edge passes a spot as long after the start, or before the end, as it takes to go that far.
proof fn time_from_corner(edge: Edge, leg: Leg, side: Side, meter: Int, spot: Spot) {
  require lies_along(edge, leg, side, meter), is_in_meter(spot, meter)

  spec distance = distance_out(leg, side, meter, spot)
  claim edge.scale > 0 and 0 <= distance <= edge.scale * spot.per_meter
  claim if spot.units > meter * spot.per_meter { distance < edge.scale * spot.per_meter }
  claim edge.base * spot.per_meter + edge.slope * spot.units
    == corner_of(leg, side).minute * edge.scale * spot.per_meter
      + (if side is :arrival { 1 } else { -1 }) * leg.duration() * distance

  near_end = corner_of(leg, side).meter
  scaling_keeps_order(near_end + leg.length, meter, spot.per_meter)
}

proof fn hidden_leg_is_within(
  edge: Edge,
  leg: Leg,
  side: Side,
  meter: Int,
  spot: Spot,
  hidden: Leg,
  now: Instant,
) {
  require lies_along(edge, leg, side, meter), is_in_meter(spot, meter)
  require is_hidden_by(hidden, leg, side), is_under_way(hidden, 0, now)
  claim is_within(edge, side, spot, now)

  // The edge is passed during its own leg, and `now` is on the far side of that leg.
  scale = edge.scale * spot.per_meter
  time = edge.base * spot.per_meter + edge.slope * spot.units
  time_from_corner(edge, leg, side, meter, spot)
  if side is :arrival {
    scaling_keeps_order(leg.end.minute, hidden.start.minute, now.per_minute)
    scaling_keeps_order(time, leg.end.minute * scale, now.per_minute)
  } else {
    scaling_keeps_order(leg.start.minute * scale, time, now.per_minute)
  }
}

proof fn just_within_is_under_way(edge: Edge, leg: Leg, side: Side, meter: Int, spot: Spot) {
  require lies_along(edge, leg, side, meter), is_in_meter(spot, meter)
  require spot.units > meter * spot.per_meter
  claim is_under_way(leg, 0, just_within(edge, side, spot))

  time_from_corner(edge, leg, side, meter, spot)
}

proof fn edge_is_reached(edge: Edge, leg: Leg, side: Side, meter: Int, spot: Spot) {
  require lies_along(edge, leg, side, meter), is_in_meter(spot, meter)
  require spot.units > meter * spot.per_meter
  claim is_on(leg, spot, just_within(edge, side, spot))

  now = just_within(edge, side, spot)
  corner = corner_of(leg, side)
  near_end = scaled_position(leg, 0, now)
  grain = nudges * leg.duration()
  just_within_is_under_way(edge, leg, side, meter, spot)
  if meter < corner.meter {
    // The crew's near end has only just passed the spot.
    prove near_end == edge.scale * (grain * spot.units - 1)
  } else if meter >= corner.meter + leg.length {
    // Its far end has.
    prove near_end == edge.scale * (grain * (spot.units - leg.length * spot.per_meter) + 1)
    scaling_keeps_order(1, leg.length * grain * spot.per_meter, edge.scale * spot.per_meter)
  } else {
    // It has hardly moved from the corner.
    moved = if side is :arrival { leg.travel() } else { -leg.travel() }
    prove now.per_minute == nudges * spot.per_meter
    prove near_end == corner.meter * grain * spot.per_meter + moved
    scaling_keeps_order(spot.units + 1, (corner.meter + leg.length) * spot.per_meter, grain)
    prove near_end < spot.units * grain < near_end + leg.length * grain * spot.per_meter
  }
}

proof fn first_leg_traces(edge: Edge, legs: [Leg], side: Side, at: Int, meter: Int) {
  require 0 <= at < legs.size, are_in_turn(legs, side), lies_along(edge, legs[at], side, meter)
  require every i in 0..at { not meters_of(legs[i]).has(meter) }
  claim traces(edge, legs, side, meter)

  prove every spot: Spot {
    every i in 0..legs.size {
      every now: Instant {
        if is_in_meter(spot, meter) and is_on(legs[i], spot, now) {
          is_within(edge, side, spot, now)
        }
      }
    }
  } by {
    if i < at {
      spot_is_in_leg(legs[i], spot, now, meter)
    } else if i == at {
      leg_is_within(edge, legs[at], side, meter, spot, now)
    } else {
      hidden_leg_is_within(edge, legs[at], side, meter, spot, legs[i], now)
    }
  }

  prove every spot: Spot {
    if is_in_meter(spot, meter) and spot.units > meter * spot.per_meter {
      is_on(legs[at], spot, just_within(edge, side, spot))
    }
  } by {
    edge_is_reached(edge, legs[at], side, meter, spot)
  }
}

pub proof fn order_is_ignored(edge: Edge, legs: [Leg], others: [Leg], side: Side, meter: Int) {
  require traces(edge, legs, side, meter), is_permutation(legs, others)
  claim traces(edge, others, side, meter)
}

pub proof fn middle_is_reached(leg: Leg, meter: Int) {
  require meters_of(leg).first <= meter <= meters_of(leg).last

  spec middle = Spot { units: 2 * meter + 1, per_meter: 2 }
  claim any now: Instant { is_on(leg, middle, now) }

  edge_is_reached(edge_of(leg, :arrival, meter), leg, :arrival, meter, middle)
}
