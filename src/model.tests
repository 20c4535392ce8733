// A slow and obvious version of the rules, for tests to compare with. It steps through time a
// hundredth of a minute at a time, and shares only its data types with the program.
//
// That's exact for the small plans here, since their crews are too slow to pass each other within
// one step.

import ./geometry { Leg, Point }
import ./plan { Job, Priority }
import ./schedule { Booking }

pub type Small = Int where 0 <= it <= 12
pub type Tiny = Int where 0 <= it <= 3

pub fn leg(start: (Int, Int), end: (Int, Int), length: Int) -> Leg {
  Leg {
    start: Point { minute: start.0, meter: start.1 },
    end: Point { minute: end.0, meter: end.1 },
    length,
  }
}

// Where a crew is at a time in hundredths of a minute, as a numerator and a denominator.
pub fn position(crew: Leg, delay: Int, time: Int) -> (Int, Int) {
  whole = (crew.end.minute - crew.start.minute) * 100
  done = time - (crew.start.minute + delay) * 100
  (crew.start.meter * whole + (crew.end.meter - crew.start.meter) * done, whole)
}

fn are_close(a: Leg, a_delay: Int, b: Leg, b_delay: Int, gap: Int, time: Int) -> Bool {
  (a_top, a_bottom) = position(a, a_delay, time)
  (b_top, b_bottom) = position(b, b_delay, time)
  meter = a_bottom * b_bottom
  b_ahead = b_top * a_bottom - a_top * b_bottom
  clear_road = max(b_ahead - a.length * meter, -b_ahead - b.length * meter)
  clear_road < gap * meter
}

// The hundredths of a minute in which two legs are too close.
pub fn close_steps(a: Leg, a_delay: Int, b: Leg, b_delay: Int, gap: Int) -> List<Int> {
  from = max(a.start.minute + a_delay, b.start.minute + b_delay) * 100
  to = min(a.end.minute + a_delay, b.end.minute + b_delay) * 100
  var steps = List<Int>()
  for time in from..max(from, to) {
    if [time, time + 1].any(edge => are_close(a, a_delay, b, b_delay, gap, edge)) {
      steps.push(time)
    }
  }

  steps
}

pub data SmallMove { more_minutes: Tiny, to: Small? }  // It's a pause if `to` is none.

pub data SmallJob {
  rank: Tiny,  // It's fixed if this is 0.
  minute: Small,
  meter: Small,
  more_length: Tiny,
  first: SmallMove,
  second: SmallMove?,
  third: SmallMove?,
}

pub type SmallJobs = List<SmallJob> where it.size <= 6

pub fn job(name: Str, rank: Int, length: Int, route: [(Int, Int)]) -> Job {
  Job {
    name,
    priority: if rank == 0 { :fixed } else { :ranked(rank) },
    legs: List.filled_by(route.size - 1, i => leg(route[i], route[i + 1], length)),
  }
}

pub fn jobs(small_jobs: [SmallJob]) -> List<Job> {
  var all = List<Job>()
  for index, small in small_jobs {
    var route: List<(Int, Int)> = [(small.minute, small.meter)]
    for possible in [some(small.first), small.second, small.third] {
      move = possible else continue
      (minute, meter) = route[route.size - 1]
      route.push((minute + 1 + move.more_minutes, move.to else meter))
    }

    all.push(job("job {index}", small.rank, 1 + small.more_length, route))
  }

  all
}

// The hundredths of a minute in which two jobs are too close, in order.
pub fn clash_steps(a: Job, a_delay: Int, b: Job, b_delay: Int, gap: Int) -> List<Int> {
  var steps = List<Int>()
  for a_leg in a.legs {
    for b_leg in b.legs {
      steps.append(close_steps(a_leg, a_delay, b_leg, b_delay, gap))
    }
  }

  steps.sorted()
}

// Takes the jobs in priority order, and tries each delay in turn.
pub fn revise(given: [Job], gap: Int) -> List<Booking> {
  var booked = List<Booking>()
  for priority in [Priority.fixed, :ranked(1), :ranked(2), :ranked(3)] {
    for next in given.filter(each => each.priority == priority) {
      var delay = 0
      while priority != :fixed
          and booked.any(other => clash_steps(other.job, other.delay, next, delay, gap).size > 0) {
        delay += 1
      }

      booked.push(Booking { job: next, delay })
    }
  }

  booked
}
