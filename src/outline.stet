// When a crew first reaches each point of the road, and when it leaves it for the last time.
//
// Meter n is the road from mark n to mark n + 1. A crew's shape has its corners on the marks, so
// within one meter each of its edges is a straight line.

part proofs/outline

import ./geometry { Instant, Leg, Point, is_under_way, max_number, meters_of, scaled_position }
import ./plan { Job }
import ./spans { Span }

// The point `units / per_meter`, in meters. Both numbers may be of any size.
pub spec data Spot { units: Int, per_meter: Int }

pub spec fn is_in_meter(spot: Spot, meter: Int) -> Bool {
  spot.per_meter > 0 and meter * spot.per_meter <= spot.units < (meter + 1) * spot.per_meter
}

// The crew, with no delay, has one end on each side of the spot.
pub spec fn is_on(leg: Leg, spot: Spot, now: Instant) -> Bool {
  scale = (leg.end.minute - leg.start.minute) * now.per_minute
  near_end = scaled_position(leg, 0, now)
  spot.per_meter > 0
    and is_under_way(leg, 0, now)
    and near_end * spot.per_meter < spot.units * scale
    and spot.units * scale < (near_end + leg.length * scale) * spot.per_meter
}

pub type Side = arrival | departure

// In `meters`, the crew reaches or leaves the point x at minute `(base + slope * x) / scale`.
pub data Edge { meters: Span, base: Int, slope: Int, scale: Int }

// How long `now` is after the edge passes the spot, multiplied by all three denominators.
pub spec fn time_past(edge: Edge, spot: Spot, now: Instant) -> Int {
  now.ticks * edge.scale * spot.per_meter
    - (edge.base * spot.per_meter + edge.slope * spot.units) * now.per_minute
}

// `now` isn't before an arrival, or after a departure.
pub spec fn is_within(edge: Edge, side: Side, spot: Spot, now: Instant) -> Bool {
  if side is :arrival { time_past(edge, spot, now) >= 0 } else { time_past(edge, spot, now) <= 0 }
}

// Even the fastest crew moves only half a meter in this fraction of a minute.
pub const nudges = 2 * max_number

// A moment after an arrival, or before a departure. The finer the spot, the shorter the moment.
pub spec fn just_within(edge: Edge, side: Side, spot: Spot) -> Instant {
  nudge = if side is :arrival { 1 } else { -1 }
  Instant {
    ticks: nudges * (edge.base * spot.per_meter + edge.slope * spot.units) + nudge,
    per_minute: nudges * edge.scale * spot.per_meter,
  }
}

// In this meter, the crew is never beyond the edge, and it comes right up to it.
pub spec fn traces(edge: Edge, legs: [Leg], side: Side, meter: Int) -> Bool {
  opaque

  every spot: Spot {
    if is_in_meter(spot, meter) {
      (every leg in legs {
        every now: Instant {
          if is_on(leg, spot, now) { is_within(edge, side, spot, now) }
        }
      })
        and if spot.units > meter * spot.per_meter {
          any leg in legs { is_on(leg, spot, just_within(edge, side, spot)) }
        }
    }
  }
}

// A leg has two edges on each side. One is drawn by an end of the crew as it moves, and the other
// is the road that it stands on as the leg starts or ends. This returns the one that's over
// `meter`.
fn edge_of(leg: Leg, side: Side, meter: Int) -> Edge {
  corner = match side {
    :arrival => leg.start
    :departure => leg.end
  }

  standing = Span { first: corner.meter, last: corner.meter + leg.length - 1 }
  if standing.has(meter) {
    return Edge { meters: standing, base: corner.minute, slope: 0, scale: 1 }
  }

  whole = meters_of(leg)
  (meters, mark) = if meter < standing.first {
    (Span { first: whole.first, last: standing.first - 1 }, standing.first)
  } else {
    (Span { first: standing.last + 1, last: whole.last }, standing.last + 1)
  }

  // The moving edge meets the standing one at `mark`.
  slope = if leg.travel() > 0 { leg.duration() } else { -leg.duration() }
  scale = leg.travel().abs()
  Edge { meters, base: corner.minute * scale - slope * mark, slope, scale }
}

// One side of a job's shape, with no delay. For departures, `legs` runs backward in time, so on
// either side it's the first leg on a meter that counts.
pub type Outline {
  pub readonly side: Side,
  pub readonly legs: List<Leg>,
  covered: List<Span>,  // For each leg, the meters of that leg and all those before it.
}
  claim @covered.size == @legs.size > 0
  claim are_in_turn(@legs, @side) and are_covered(@legs, @covered)

pub fn Outline.of(job: Job, side: Side) -> Outline {
  claim result.side == side and is_permutation(result.legs, job.legs)

  proof plan.legs_are_in_order(job.legs)
  legs = match side {
    :arrival => copy job.legs
    :departure => job.legs.reversed()
  }

  var covered = List<Span>()
  for at, leg in legs {
    // Each leg shares a corner with the one before, so the road that's covered has no holes.
    invariant covered.size == at and are_covered(legs, covered)

    covered.push(meters_of(leg).hull(covered.last() else meters_of(leg)))
  }

  Outline { side, legs, covered }
}

// The meters that the crew is ever on.
pub fn Outline.meters(self) -> Span {
  claim every meter: Int {
    result.has(meter) == any leg in @legs { meters_of(leg).has(meter) }
  }

  @covered[@covered.size - 1]
}

// Returns the outline from `meter` up to its next corner.
pub fn Outline.edge_from(self, meter: Int) -> Edge {
  require @meters().has(meter)
  claim result.scale > 0 and result.meters.first == meter <= result.meters.last
  claim every later in meter..=result.meters.last { traces(result, @legs, @side, later) }

  at = @covered.partition_point(meters => not meters.has(meter))
  prove at < @legs.size and @covered[at].has(meter)
  prove if at > 0 { not @covered[at - 1].has(meter) }
  prove meters_of(@legs[at]).has(meter)
  edge = edge_of(@legs[at], @side, meter)

  // Further up the road, an earlier leg may hide this one.
  last = if at > 0 and meter < @covered[at - 1].first {
    min(edge.meters.last, @covered[at - 1].first - 1)
  } else {
    edge.meters.last
  }

  visible = Edge { ..edge, meters: Span { first: meter, last } }
  prove every later in meter..=last { traces(visible, @legs, @side, later) } by {
    first_leg_traces(visible, @legs, @side, at, later)
  }

  visible
}
