// A slow and obvious version of the rules, for tests to compare with. It steps through time a
// hundredth of a minute at a time, and shares only its data types with the program.
//
// That's exact for the small plans here, since their crews are too slow to pass each other within
// one step.

import ./geometry { Leg, Point }

pub type Small = Int where 0 <= it <= 12
pub type Tiny = Int where 0 <= it <= 3

pub fn leg(start: (Int, Int), end: (Int, Int), length: Int) -> Leg {
  Leg {
    start: Point { minute: start.0, meter: start.1 },
    end: Point { minute: end.0, meter: end.1 },
    length,
  }
}

// Where a crew is at a time in hundredths of a minute, as a numerator and a denominator.
fn position(crew: Leg, delay: Int, time: Int) -> (Int, Int) {
  whole = (crew.end.minute - crew.start.minute) * 100
  done = time - (crew.start.minute + delay) * 100
  (crew.start.meter * whole + (crew.end.meter - crew.start.meter) * done, whole)
}

fn are_close(a: Leg, a_delay: Int, b: Leg, b_delay: Int, gap: Int, time: Int) -> Bool {
  (a_top, a_bottom) = position(a, a_delay, time)
  (b_top, b_bottom) = position(b, b_delay, time)
  meter = a_bottom * b_bottom
  b_ahead = b_top * a_bottom - a_top * b_bottom
  clear_road = max(b_ahead - a.length * meter, -b_ahead - b.length * meter)
  clear_road < gap * meter
}

// The hundredths of a minute in which two legs are too close.
pub fn close_steps(a: Leg, a_delay: Int, b: Leg, b_delay: Int, gap: Int) -> List<Int> {
  from = max(a.start.minute + a_delay, b.start.minute + b_delay) * 100
  to = min(a.end.minute + a_delay, b.end.minute + b_delay) * 100
  var steps = List<Int>()
  for time in from..max(from, to) {
    if [time, time + 1].any(edge => are_close(a, a_delay, b, b_delay, gap, edge)) {
      steps.push(time)
    }
  }

  steps
}
