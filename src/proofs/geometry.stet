// Why four corners decide whether two legs are too close at any instant, and why a step's two edges
// decide whether they are during that step.

part of geometry

// How fast a gains on b, multiplied by both durations.
spec fn gain(a: Leg, b: Leg) -> Int { a.travel() * b.duration() - b.travel() * a.duration() }

// How far a's far end plus the gap is beyond b's near end at minute 0, multiplied by both
// durations. The margin at minute t is `margin + gain * t`.
spec fn margin(a: Leg, a_delay: Int, b: Leg, b_delay: Int, gap: Int) -> Int {
  (a.start.meter + a.length + gap - b.start.meter) * a.duration() * b.duration()
    - a.travel() * b.duration() * (a.start.minute + a_delay)
    + b.travel() * a.duration() * (b.start.minute + b_delay)
}

// The test that `within_reach` solves for the shift.
spec fn corners_reach(a: Leg, b: Leg, gap: Int, shift: Int) -> Bool {
  a_corner = if gain(a, b) >= 0 { a.end } else { a.start }
  b_corner = if gain(a, b) >= 0 { b.end } else { b.start }
  reach = a_corner.meter + a.length + gap - b_corner.meter
  lag = b_corner.minute + shift - a_corner.minute
  reach * a.duration() + a.travel() * lag > 0 and reach * b.duration() + b.travel() * lag > 0
}

// Whether the line `base + slope * t` is positive at its better end.
spec fn peak_is_positive(base: Int, slope: Int, from: Int, to: Int) -> Bool {
  base + slope * (if slope >= 0 { to } else { from }) > 0
}

proof fn peak_is_highest(base: Int, slope: Int, from: Int, to: Int, now: Instant) {
  require now.per_minute > 0, from * now.per_minute <= now.ticks < to * now.per_minute
  require base * now.per_minute + slope * now.ticks > 0
  claim from < to and peak_is_positive(base, slope, from, to)
}

// If a rising line and a falling one have a positive sum, and each is positive somewhere, then this
// is an instant at which both are.
spec fn both_positive_at(rising: Int, falling: Int, slope: Int, from: Int, to: Int) -> Instant {
  claim if slope >= 0
      and from < to
      and rising + falling > 0
      and rising + slope * to > 0
      and falling - slope * from > 0 {
    result.per_minute > 0
      and from * result.per_minute <= result.ticks < to * result.per_minute
      and rising * result.per_minute + slope * result.ticks > 0
      and falling * result.per_minute - slope * result.ticks > 0
  }

  if rising + slope * from > 0 {
    Instant { ticks: from, per_minute: 1 }
  } else {
    Instant { ticks: 1 - 2 * rising, per_minute: 2 * slope }
  }
}

proof fn reach_is_a_line(a: Leg, a_delay: Int, b: Leg, b_delay: Int, gap: Int, now: Instant) {
  claim reaches(a, a_delay, b, b_delay, gap, now)
    == (margin(a, a_delay, b, b_delay, gap) * now.per_minute + gain(a, b) * now.ticks > 0)
}

spec fn both_started(a: Leg, a_delay: Int, b: Leg, b_delay: Int) -> Int {
  max(a.start.minute + a_delay, b.start.minute + b_delay)
}

spec fn either_ended(a: Leg, a_delay: Int, b: Leg, b_delay: Int) -> Int {
  min(a.end.minute + a_delay, b.end.minute + b_delay)
}

proof fn corners_are_the_peak(a: Leg, a_delay: Int, b: Leg, b_delay: Int, gap: Int) {
  claim corners_reach(a, b, gap, b_delay - a_delay) == peak_is_positive(
    margin(a, a_delay, b, b_delay, gap),
    gain(a, b),
    both_started(a, a_delay, b, b_delay),
    either_ended(a, a_delay, b, b_delay),
  )

  base = margin(a, a_delay, b, b_delay, gap)
  slope = gain(a, b)
  a_corner = if slope >= 0 { a.end } else { a.start }
  b_corner = if slope >= 0 { b.end } else { b.start }
  a_time = a_corner.minute + a_delay
  b_time = b_corner.minute + b_delay
  reach = a_corner.meter + a.length + gap - b_corner.meter
  at_b_corner = reach * a.duration() + a.travel() * (b_time - a_time)
  at_a_corner = reach * b.duration() + b.travel() * (b_time - a_time)
  prove base + slope * a_time == at_a_corner * a.duration()
  prove base + slope * b_time == at_b_corner * b.duration()
  scaling_keeps_sign(at_a_corner, a.duration())
  scaling_keeps_sign(at_b_corner, b.duration())
  peak_of_overlap(
    base,
    slope,
    a.start.minute + a_delay,
    a.end.minute + a_delay,
    b.start.minute + b_delay,
    b.end.minute + b_delay,
  )
}

proof fn scaling_keeps_sign(n: Int, factor: Int) {
  require factor > 0
  claim (n * factor > 0) == (n > 0)
}

proof fn peak_of_overlap(base: Int, slope: Int, a_from: Int, a_to: Int, b_from: Int, b_to: Int) {
  claim peak_is_positive(base, slope, max(a_from, b_from), min(a_to, b_to))
    == (peak_is_positive(base, slope, a_from, a_to) and peak_is_positive(base, slope, b_from, b_to))
}

spec fn corners_clash(a: Leg, b: Leg, gap: Int, shift: Int) -> Bool {
  a.start.minute - b.end.minute < shift < a.end.minute - b.start.minute
    and corners_reach(a, b, gap, shift)
    and corners_reach(b, a, gap, -shift)
}

proof fn no_instant_is_missed(a: Leg, a_delay: Int, b: Leg, b_delay: Int, gap: Int, now: Instant) {
  require too_close(a, a_delay, b, b_delay, gap, now)
  claim corners_clash(a, b, gap, b_delay - a_delay)

  from = both_started(a, a_delay, b, b_delay)
  to = either_ended(a, a_delay, b, b_delay)

  // Each crew's reach is a line that's positive now, and so is positive at its peak.
  reach_is_a_line(a, a_delay, b, b_delay, gap, now)
  reach_is_a_line(b, b_delay, a, a_delay, gap, now)
  peak_is_highest(margin(a, a_delay, b, b_delay, gap), gain(a, b), from, to, now)
  peak_is_highest(margin(b, b_delay, a, a_delay, gap), gain(b, a), from, to, now)
  corners_are_the_peak(a, a_delay, b, b_delay, gap)
  corners_are_the_peak(b, b_delay, a, a_delay, gap)
}

proof fn some_instant_clashes(a: Leg, a_delay: Int, b: Leg, b_delay: Int, gap: Int) {
  require gap >= 0, gain(a, b) >= 0, corners_clash(a, b, gap, b_delay - a_delay)
  claim legs_clash(a, a_delay, b, b_delay, gap) and legs_clash(b, b_delay, a, a_delay, gap)

  rising = margin(a, a_delay, b, b_delay, gap)
  falling = margin(b, b_delay, a, a_delay, gap)
  from = both_started(a, a_delay, b, b_delay)
  to = either_ended(a, a_delay, b, b_delay)
  corners_are_the_peak(a, a_delay, b, b_delay, gap)
  corners_are_the_peak(b, b_delay, a, a_delay, gap)
  prove rising + falling == (a.length + b.length + 2 * gap) * a.duration() * b.duration()
  prove rising + falling > 0
  prove gain(b, a) == -gain(a, b)
  prove rising + gain(a, b) * to > 0
  prove falling - gain(a, b) * from > 0
  now = both_positive_at(rising, falling, gain(a, b), from, to)
  reach_is_a_line(a, a_delay, b, b_delay, gap, now)
  reach_is_a_line(b, b_delay, a, a_delay, gap, now)
  prove is_under_way(a, a_delay, now) and is_under_way(b, b_delay, now)
  prove too_close(a, a_delay, b, b_delay, gap, now)
}

proof fn corners_decide(a: Leg, a_delay: Int, b: Leg, b_delay: Int, gap: Int) {
  require gap >= 0
  claim legs_clash(a, a_delay, b, b_delay, gap) == corners_clash(a, b, gap, b_delay - a_delay)

  if not corners_clash(a, b, gap, b_delay - a_delay) {
    prove every now: Instant { not too_close(a, a_delay, b, b_delay, gap, now) } by {
      if too_close(a, a_delay, b, b_delay, gap, now) {
        no_instant_is_missed(a, a_delay, b, b_delay, gap, now)
      }
    }
  } else if gain(a, b) >= 0 {
    // The instant is found from the side of whichever crew is gaining.
    some_instant_clashes(a, a_delay, b, b_delay, gap)
  } else {
    some_instant_clashes(b, b_delay, a, a_delay, gap)
  }
}

// The test that `steps_in_reach` solves for the step.
spec fn reaches_in(step: Int, a: Leg, a_delay: Int, b: Leg, b_delay: Int, gap: Int) -> Bool {
  peak_is_positive(100 * margin(a, a_delay, b, b_delay, gap), gain(a, b), step, step + 1)
}

spec fn edges_clash(step: Int, a: Leg, a_delay: Int, b: Leg, b_delay: Int, gap: Int) -> Bool {
  100 * both_started(a, a_delay, b, b_delay) <= step < 100 * either_ended(a, a_delay, b, b_delay)
    and reaches_in(step, a, a_delay, b, b_delay, gap)
    and reaches_in(step, b, b_delay, a, a_delay, gap)
}

proof fn under_way_all_step(step: Int, leg: Leg, delay: Int, now: Instant) {
  require now.per_minute > 0, is_in_step(now, step)
  claim is_under_way(leg, delay, now)
    == (100 * (leg.start.minute + delay) <= step < 100 * (leg.end.minute + delay))
}

proof fn clash_needs_both(step: Int, a: Leg, a_delay: Int, b: Leg, b_delay: Int, gap: Int) {
  claim every now: Instant {
    if is_in_step(now, step) and too_close(a, a_delay, b, b_delay, gap, now) {
      both_work_in(step, a, a_delay, b, b_delay)
    }
  } by {
    under_way_all_step(step, a, a_delay, now)
    under_way_all_step(step, b, b_delay, now)
  }
}

proof fn no_step_is_missed(
  step: Int,
  a: Leg,
  a_delay: Int,
  b: Leg,
  b_delay: Int,
  gap: Int,
  now: Instant,
) {
  require is_in_step(now, step), too_close(a, a_delay, b, b_delay, gap, now)
  claim edges_clash(step, a, a_delay, b, b_delay, gap)

  in_steps = Instant { ticks: 100 * now.ticks, per_minute: now.per_minute }
  under_way_all_step(step, a, a_delay, now)
  under_way_all_step(step, b, b_delay, now)
  reach_is_a_line(a, a_delay, b, b_delay, gap, now)
  reach_is_a_line(b, b_delay, a, a_delay, gap, now)  // The same holds from b's side.
  peak_is_highest(100 * margin(a, a_delay, b, b_delay, gap), gain(a, b), step, step + 1, in_steps)
  peak_is_highest(100 * margin(b, b_delay, a, a_delay, gap), gain(b, a), step, step + 1, in_steps)
}

proof fn some_instant_of_step_clashes(
  step: Int,
  a: Leg,
  a_delay: Int,
  b: Leg,
  b_delay: Int,
  gap: Int,
) {
  require gap >= 0, gain(a, b) >= 0, edges_clash(step, a, a_delay, b, b_delay, gap)
  claim legs_clash_in(step, a, a_delay, b, b_delay, gap)
  claim legs_clash_in(step, b, b_delay, a, a_delay, gap)

  rising = margin(a, a_delay, b, b_delay, gap)
  falling = margin(b, b_delay, a, a_delay, gap)
  prove rising + falling > 0
  prove gain(b, a) == -gain(a, b)
  prove 100 * rising + gain(a, b) * (step + 1) > 0
  prove 100 * falling - gain(a, b) * step > 0
  in_steps = both_positive_at(100 * rising, 100 * falling, gain(a, b), step, step + 1)
  now = Instant { ticks: in_steps.ticks, per_minute: 100 * in_steps.per_minute }
  under_way_all_step(step, a, a_delay, now)
  under_way_all_step(step, b, b_delay, now)  // The same holds from b's side.
  reach_is_a_line(a, a_delay, b, b_delay, gap, now)
  reach_is_a_line(b, b_delay, a, a_delay, gap, now)
  prove too_close(a, a_delay, b, b_delay, gap, now)
}

proof fn edges_decide(step: Int, a: Leg, a_delay: Int, b: Leg, b_delay: Int, gap: Int) {
  require gap >= 0
  claim legs_clash_in(step, a, a_delay, b, b_delay, gap)
    == edges_clash(step, a, a_delay, b, b_delay, gap)

  if not edges_clash(step, a, a_delay, b, b_delay, gap) {
    prove every now: Instant {
      not (is_in_step(now, step) and too_close(a, a_delay, b, b_delay, gap, now))
    } by {
      if is_in_step(now, step) and too_close(a, a_delay, b, b_delay, gap, now) {
        no_step_is_missed(step, a, a_delay, b, b_delay, gap, now)
      }
    }
  } else if gain(a, b) >= 0 {
    some_instant_of_step_clashes(step, a, a_delay, b, b_delay, gap)
  } else {
    some_instant_of_step_clashes(step, b, b_delay, a, a_delay, gap)
  }
}

// Every instant is in some step, so no clash can slip between two of them.
pub proof fn clash_has_a_step(a: Leg, b: Leg, b_delay: Int, gap: Int) {
  require legs_clash(a, 0, b, b_delay, gap)
  claim any step: Int { legs_clash_in(step, a, 0, b, b_delay, gap) }

  prove every now: Instant {
    if too_close(a, 0, b, b_delay, gap, now) {
      any step: Int { legs_clash_in(step, a, 0, b, b_delay, gap) }
    }
  } by {
    step = (100 * now.ticks).floor_div(now.per_minute)
    prove is_in_step(now, step)  // Rounding down gives the step that the instant is in.
    prove legs_clash_in(step, a, 0, b, b_delay, gap)
  }
}
