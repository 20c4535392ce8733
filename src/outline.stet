// When a crew first reaches each point of the road, and when it leaves it for the last time.
//
// Meter n is the road from mark n to mark n + 1. A crew's shape has its corners on the marks, so
// within one meter each of its edges is a straight line.

import ./geometry { Instant, Leg, is_under_way, scaled_position }
import ./plan { Job }
import ./spans { Span }

// The point `units / per_meter`, in meters. Both numbers may be of any size.
pub spec data Spot { units: Int, per_meter: Int }

// The crew, with no delay, has one end on each side of the spot.
pub spec fn is_on(leg: Leg, spot: Spot, now: Instant) -> Bool {
  scale = (leg.end.minute - leg.start.minute) * now.per_minute
  near_end = scaled_position(leg, 0, now)
  spot.per_meter > 0
    and is_under_way(leg, 0, now)
    and near_end * spot.per_meter < spot.units * scale
    and spot.units * scale < (near_end + leg.length * scale) * spot.per_meter
}

pub type Side = arrival | departure

// In `meters`, the crew reaches or leaves the point x at minute `(base + slope * x) / scale`.
pub data Edge { meters: Span, base: Int, slope: Int, scale: Int }

// The meters that the crew is on at some time in this leg.
fn meters_of(leg: Leg) -> Span {
  Span {
    first: min(leg.start.meter, leg.end.meter),
    last: max(leg.start.meter, leg.end.meter) + leg.length - 1,
  }
}

// A leg has two edges on each side. One is drawn by an end of the crew as it moves, and the other
// is the road that it stands on as the leg starts or ends. This returns the one that's over
// `meter`.
fn edge_of(leg: Leg, side: Side, meter: Int) -> Edge {
  corner = match side {
    :arrival => leg.start
    :departure => leg.end
  }

  standing = Span { first: corner.meter, last: corner.meter + leg.length - 1 }
  if standing.has(meter) {
    return Edge { meters: standing, base: corner.minute, slope: 0, scale: 1 }
  }

  whole = meters_of(leg)
  (meters, mark) = if meter < standing.first {
    (Span { first: whole.first, last: standing.first - 1 }, standing.first)
  } else {
    (Span { first: standing.last + 1, last: whole.last }, standing.last + 1)
  }

  // The moving edge meets the standing one at `mark`.
  slope = if leg.travel() > 0 { leg.duration() } else { -leg.duration() }
  scale = leg.travel().abs()
  Edge { meters, base: corner.minute * scale - slope * mark, slope, scale }
}

// One side of a job's shape, with no delay. For departures, `legs` runs backward in time, so on
// either side it's the first leg on a meter that counts.
pub type Outline {
  side: Side,
  legs: List<Leg>,
  covered: List<Span>,  // For each leg, the meters of that leg and all those before it.
}

pub fn Outline.of(job: Job, side: Side) -> Outline {
  legs = match side {
    :arrival => copy job.legs
    :departure => job.legs.reversed()
  }

  var covered = List<Span>()
  for leg in legs {
    covered.push(meters_of(leg).hull(covered.last() else meters_of(leg)))
  }

  Outline { side, legs, covered }
}

// The meters that the crew is ever on.
pub fn Outline.meters(self) -> Span { @covered[@covered.size - 1] }

// Returns the outline from `meter` up to its next corner.
pub fn Outline.edge_from(self, meter: Int) -> Edge {
  require @meters().has(meter)

  at = @covered.partition_point(meters => not meters.has(meter))
  edge = edge_of(@legs[at], @side, meter)

  // Further up the road, an earlier leg may hide this one.
  last = if at > 0 and meter < @covered[at - 1].first {
    min(edge.meters.last, @covered[at - 1].first - 1)
  } else {
    edge.meters.last
  }

  Edge { ..edge, meters: Span { first: meter, last } }
}
