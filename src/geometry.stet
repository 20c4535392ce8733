// The shapes on a chart of distance against time, and when two of them clash.
//
// A crew's shape is a chain of legs, and each leg is a parallelogram. Nothing here samples time or
// rounds a speed, so a clash is found however brief it is.

part proofs/geometry

import ./spans { Span }
import ./stretches { Stretch }

// With this limit, a distance multiplied by a duration fits in an Int. It's a million kilometers,
// or 1,900 years.
pub const max_number = 1_000_000_000

pub type Minute = Int where 0 <= it <= max_number
pub type Meters = Int where 0 <= it <= max_number
pub type Length = Int where 1 <= it <= max_number

pub data Point { minute: Minute, meter: Meters }

// A crew moves at a steady speed from `start` to `end`, and occupies the road from where it is to
// `length` meters further up. A pause is a leg that goes nowhere.
pub data Leg { start: Point, end: Point, length: Length } where start.minute < end.minute

pub fn Leg.duration(self) -> Int { @end.minute - @start.minute }

// This is negative for a crew that works down the road.
pub fn Leg.travel(self) -> Int { @end.meter - @start.meter }

// The whole meters that the crew is on at some time in this leg.
pub fn meters_of(leg: Leg) -> Span {
  Span {
    first: min(leg.start.meter, leg.end.meter),
    last: max(leg.start.meter, leg.end.meter) + leg.length - 1,
  }
}

// The time `ticks / per_minute`, in minutes. Both numbers may be of any size.
pub spec data Instant { ticks: Int, per_minute: Int }

pub spec fn is_under_way(leg: Leg, delay: Int, now: Instant) -> Bool {
  now.per_minute > 0
    and (leg.start.minute + delay) * now.per_minute <= now.ticks
    and now.ticks < (leg.end.minute + delay) * now.per_minute
}

// Where the crew is, as a weighted average of the leg's ends. To keep it whole, it's multiplied by
// the leg's duration and by `now.per_minute`.
pub spec fn scaled_position(leg: Leg, delay: Int, now: Instant) -> Int {
  leg.start.meter * ((leg.end.minute + delay) * now.per_minute - now.ticks)
    + leg.end.meter * (now.ticks - (leg.start.minute + delay) * now.per_minute)
}

// Whether position(b) < position(a) + a.length + gap, multiplied out.
pub spec fn reaches(a: Leg, a_delay: Int, b: Leg, b_delay: Int, gap: Int, now: Instant) -> Bool {
  a_minutes = a.end.minute - a.start.minute
  b_minutes = b.end.minute - b.start.minute
  scaled_position(b, b_delay, now) * a_minutes
    < scaled_position(a, a_delay, now) * b_minutes
      + (a.length + gap) * a_minutes * b_minutes * now.per_minute
}

// Both crews are on the road, and neither is a full gap beyond the other.
pub spec fn too_close(a: Leg, a_delay: Int, b: Leg, b_delay: Int, gap: Int, now: Instant) -> Bool {
  is_under_way(a, a_delay, now)
    and is_under_way(b, b_delay, now)
    and reaches(a, a_delay, b, b_delay, gap, now)
    and reaches(b, b_delay, a, a_delay, gap, now)
}

// What a clash is. Every claim about clashes comes down to this.
pub spec fn legs_clash(a: Leg, a_delay: Int, b: Leg, b_delay: Int, gap: Int) -> Bool {
  opaque

  claim if result {
    a.start.minute + a_delay < b.end.minute + b_delay
      and b.start.minute + b_delay < a.end.minute + a_delay
  }

  any now: Instant { too_close(a, a_delay, b, b_delay, gap, now) }
}

// Keeps the shifts of b at which, while both legs are under way, a's far end plus the gap gets
// beyond b's near end.
//
// If a gains on b, it comes furthest as the first of the two legs ends, and otherwise as the second
// of them starts. Which leg that is depends on the shift, but the other one's corner is an easier
// test to pass, so requiring both is exact.
fn within_reach(a: Leg, b: Leg, gap: Meters, shifts: Span) -> Span {
  claim every shift: Int {
    result.has(shift) == (shifts.has(shift) and corners_reach(a, b, gap, shift))
  }

  a_gains = a.travel() * b.duration() >= b.travel() * a.duration()
  (a_corner, b_corner) = if a_gains { (a.end, b.end) } else { (a.start, b.start) }
  reach = a_corner.meter + a.length + gap - b_corner.meter
  lag = b_corner.minute - a_corner.minute
  shifts
    .where_positive(reach * a.duration() + a.travel() * lag, a.travel())
    .where_positive(reach * b.duration() + b.travel() * lag, b.travel())
}

// Returns the shifts at which two legs clash, where a shift is b's delay minus a's. Both legs are
// convex, so those form one unbroken span.
fn clashing_shifts(a: Leg, b: Leg, gap: Meters) -> Span {
  claim every shift: Int { result.has(shift) == corners_clash(a, b, gap, shift) }
  claim never panics

  together = Span {
    first: a.start.minute - b.end.minute + 1,
    last: a.end.minute - b.start.minute - 1,
  }

  a_reaches_b = within_reach(a, b, gap, together)
  within_reach(b, a, gap, a_reaches_b.negated()).negated()
}

// Returns the delays that would make b clash with a.
pub fn clashing_delays(a: Leg, a_delay: Int, b: Leg, gap: Meters) -> Span {
  claim every delay: Int { result.has(delay) == legs_clash(a, a_delay, b, delay, gap) } by {
    corners_decide(a, a_delay, b, delay, gap)
  }

  clashing_shifts(a, b, gap).plus(a_delay)
}

// Clashes are reported in steps of a hundredth of a minute. Step n lasts from n / 100 to
// (n + 1) / 100, and counts if there's a clash at any instant in it.
pub const steps_per_minute = 100

// Claims and proofs write 100 on purpose, here and elsewhere. If they used `steps_per_minute`, a
// wrong value would change them along with the code, and they'd still be proved.
pub spec fn is_in_step(now: Instant, step: Int) -> Bool {
  step * now.per_minute <= 100 * now.ticks < (step + 1) * now.per_minute
}

pub spec fn both_work_in(step: Int, a: Leg, a_delay: Int, b: Leg, b_delay: Int) -> Bool {
  100 * max(a.start.minute + a_delay, b.start.minute + b_delay) <= step
    and step < 100 * min(a.end.minute + a_delay, b.end.minute + b_delay)
}

pub spec fn legs_clash_in(step: Int, a: Leg, a_delay: Int, b: Leg, b_delay: Int, gap: Int) -> Bool {
  opaque

  claim if result { legs_clash(a, a_delay, b, b_delay, gap) }
  claim if result { both_work_in(step, a, a_delay, b, b_delay) } by {
    clash_needs_both(step, a, a_delay, b, b_delay, gap)
  }

  any now: Instant {
    is_in_step(now, step) and too_close(a, a_delay, b, b_delay, gap, now)
  }
}

// The steps during which the leg is under way.
pub fn Leg.steps(self, delay: Int) -> Span {
  Span {
    first: (@start.minute + delay) * steps_per_minute,
    last: (@end.minute + delay) * steps_per_minute - 1,
  }
}

// Keeps the steps in which a's far end plus the gap gets beyond b's near end.
fn steps_in_reach(a: Leg, a_delay: Int, b: Leg, b_delay: Int, gap: Meters, steps: Span) -> Span {
  claim every step: Int {
    result.has(step) == (steps.has(step) and reaches_in(step, a, a_delay, b, b_delay, gap))
  }

  // Speeds and distances are multiplied by both durations, to keep them whole.
  a_speed = i128(a.travel()) * b.duration()
  b_speed = i128(b.travel()) * a.duration()
  reach = i128(a.start.meter + a.length + gap - b.start.meter) * a.duration() * b.duration()
  at_zero = reach - a_speed * (a.start.minute + a_delay) + b_speed * (b.start.minute + b_delay)

  // If a is gaining, it comes furthest at the end of a step.
  steps.where_positive(at_zero * steps_per_minute + max(a_speed - b_speed, 0), a_speed - b_speed)
}

// Returns the steps in which two legs clash.
pub fn clashing_steps(a: Leg, a_delay: Int, b: Leg, b_delay: Int, gap: Meters) -> Span {
  claim every step: Int {
    result.has(step) == legs_clash_in(step, a, a_delay, b, b_delay, gap)
  } by {
    edges_decide(step, a, a_delay, b, b_delay, gap)
  }

  claim if result.first <= result.last {
    both_work_in(result.first, a, a_delay, b, b_delay)
      and both_work_in(result.last, a, a_delay, b, b_delay)
  }

  together = a.steps(a_delay).intersection(b.steps(b_delay))
  if together.is_empty() { return together }
  a_reaches_b = steps_in_reach(a, a_delay, b, b_delay, gap, together)
  steps_in_reach(b, b_delay, a, a_delay, gap, a_reaches_b)
}

// The road that the crew occupies at some time in `steps`, rounded outward to a meter. It's none
// if the leg isn't under way then.
pub fn Leg.road_used(self, delay: Int, steps: Span) -> Stretch? {
  whole = @steps(delay)
  during = whole.intersection(steps)
  if during.is_empty() { return none }

  // These two are multiplied by the leg's duration in steps.
  scale = @duration() * steps_per_minute
  moved_before = i128(@travel()) * (during.first - whole.first)
  moved_after = i128(@travel()) * (during.last + 1 - whole.first)
  Stretch {
    from: @start.meter + Int(min(moved_before, moved_after).floor_div(scale)),
    to: @start.meter + Int((max(moved_before, moved_after) + scale - 1).floor_div(scale)) + @length,
  }
}
