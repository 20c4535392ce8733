// A slow and obvious version of the rules, for tests to compare with. It steps through time a
// hundredth of a minute at a time, and shares only its data types with the program.
//
// That's exact for the small plans here, since their crews are too slow to pass each other within
// one step.

import ./booking { Booking }
import ./clashes { Clash }
import ./geometry { Leg, Point }
import ./plan { Follow, Job, Priority }
import ./spans { Span }

pub type Small = Int where 0 <= it <= 12
pub type Tiny = Int where 0 <= it <= 3

pub fn leg(start: (Int, Int), end: (Int, Int), length: Int) -> Leg {
  Leg {
    start: Point { minute: start.0, meter: start.1 },
    end: Point { minute: end.0, meter: end.1 },
    length,
  }
}

// Where a crew is at a time in hundredths of a minute, as a numerator and a denominator.
fn position(crew: Leg, delay: Int, time: Int) -> (Int, Int) {
  whole = (crew.end.minute - crew.start.minute) * 100
  done = time - (crew.start.minute + delay) * 100
  (crew.start.meter * whole + (crew.end.meter - crew.start.meter) * done, whole)
}

fn are_close(a: Leg, a_delay: Int, b: Leg, b_delay: Int, gap: Int, time: Int) -> Bool {
  (a_top, a_bottom) = position(a, a_delay, time)
  (b_top, b_bottom) = position(b, b_delay, time)
  meter = a_bottom * b_bottom
  b_ahead = b_top * a_bottom - a_top * b_bottom
  clear_road = max(b_ahead - a.length * meter, -b_ahead - b.length * meter)
  clear_road < gap * meter
}

// The hundredths of a minute in which two legs are too close.
pub fn close_steps(a: Leg, a_delay: Int, b: Leg, b_delay: Int, gap: Int) -> List<Int> {
  from = max(a.start.minute + a_delay, b.start.minute + b_delay) * 100
  to = min(a.end.minute + a_delay, b.end.minute + b_delay) * 100
  var steps = List<Int>()
  for time in from..max(from, to) {
    if [time, time + 1].any(edge => are_close(a, a_delay, b, b_delay, gap, edge)) {
      steps.push(time)
    }
  }

  steps
}

pub data SmallMove { more_minutes: Tiny, to: Small? }  // It's a pause if `to` is none.

pub data SmallJob {
  rank: Tiny,  // It's fixed if this is 0.
  minute: Small,
  meter: Small,
  more_length: Tiny,
  first: SmallMove,
  second: SmallMove?,
  third: SmallMove?,
}

pub type SmallJobs = List<SmallJob> where it.size <= 6

pub fn job(name: Str, rank: Int, length: Int, route: [(Int, Int)]) -> Job {
  Job {
    name,
    priority: if rank == 0 { :fixed } else { :ranked(rank) },
    legs: List.filled_by(route.size - 1, i => leg(route[i], route[i + 1], length)),
  }
}

// A job for a test in which only its shape matters.
pub fn crew(length: Int, route: [(Int, Int)], delay: Int = 0) -> Booking {
  Booking { job: job("crew", 1, length, route), delay }
}

pub fn jobs(small_jobs: [SmallJob]) -> List<Job> {
  var all = List<Job>()
  for index, small in small_jobs {
    var route: List<(Int, Int)> = [(small.minute, small.meter)]
    for possible in [some(small.first), small.second, small.third] {
      move = possible else continue
      (minute, meter) = route[route.size - 1]
      route.push((minute + 1 + move.more_minutes, move.to else meter))
    }

    all.push(job("job {index}", small.rank, 1 + small.more_length, route))
  }

  all
}

pub type SmallUnit = Int where 1 <= it <= 12

// The same jobs, with their delays rounded to each of `units` in turn.
pub fn rounded(given: [Job], units: [SmallUnit; 6]) -> List<Job> {
  List.filled_by(given.size, i => Job { ..given[i], delay_unit: units[i] })
}

// The jobs as a user would write them. A change of speed is a pause that takes no time.
pub fn plan_text(given: [Job], gap: Int, lines: [Follow] = []) -> Text {
  taken = in_order(given)
  var text = "gap {gap} m\n"
  for each_job in given {
    first = each_job.legs[0]
    last = each_job.legs[each_job.legs.size - 1]
    text += "job {each_job.name}\n"
    for line in lines.filter(line => taken[line.follower].name == each_job.name) {
      text += "follow {taken[line.leader].name} by {line.minutes} min\n"
    }

    if each_job.delay_unit > 1 { text += "round delay to {each_job.delay_unit} min\n" }
    text += if each_job.priority is :ranked(rank) { "priority {rank}\n" } else { "fixed\n" }
    text += "length {first.length} m\nstart {first.start.minute} min at {first.start.meter} m\n"
    for crew in each_job.legs {
      if crew.start.meter == crew.end.meter {
        text += "pause {crew.start.minute} to {crew.end.minute} min at {crew.end.meter} m\n"
      } else if crew != last {
        text += "pause {crew.end.minute} to {crew.end.minute} min at {crew.end.meter} m\n"
      }
    }

    text += "finish {last.end.minute} min at {last.end.meter} m\n"
  }

  text
}

// The hundredths of a minute in which two jobs are too close, in order.
pub fn clash_steps(a: Job, a_delay: Int, b: Job, b_delay: Int, gap: Int) -> List<Int> {
  var steps = List<Int>()
  for a_leg in a.legs {
    for b_leg in b.legs {
      steps.append(close_steps(a_leg, a_delay, b_leg, b_delay, gap))
    }
  }

  steps.sorted()
}

fn in_order(given: [Job]) -> List<Job> {
  [Priority.fixed, :ranked(1), :ranked(2), :ranked(3)].flat_map(
    priority => given.filter(each => each.priority == priority)
  )
}

pub data SmallFollow { follower: Small, leader: Small, minutes: Small }
pub type SmallFollows = List<SmallFollow> where it.size <= 8

// Those of the lines that a plan of these jobs may have.
pub fn follows(given: [Job], lines: [SmallFollow]) -> List<Follow> {
  taken = in_order(given)
  var kept = List<Follow>()
  if taken.is_empty() { return kept }
  for line in lines {
    a = line.follower % taken.size
    b = line.leader % taken.size
    (follower, leader) = if a > b or taken[a].priority is :fixed { (a, b) } else { (b, a) }
    if follower != leader
        and share_road(taken[follower], taken[leader])
        and not kept.any(had => had.follower == follower and had.leader == leader) {
      kept.push(Follow { follower, leader, minutes: line.minutes })
    }
  }

  kept
}

// The names of the jobs above that `next` would clash with, or follow too soon.
pub fn in_the_way(above: [Booking], next: Booking, lines: [Follow], gap: Int) -> List<Text> {
  var names = List<Text>()
  for index, other in above {
    is_too_soon = lines.any(line => {
      line.follower == above.size
        and line.leader == index
        and points_too_soon(other, next, line.minutes).size > 0
    })

    if is_too_soon or clash_steps(other.job, other.delay, next.job, next.delay, gap).size > 0 {
      names.push(other.job.name)
    }
  }

  names
}

// Takes the jobs in priority order, and tries each delay in turn. The first that's clear is rounded
// up, and if that one isn't clear, the search goes on from there.
pub fn revise(given: [Job], gap: Int, lines: [Follow] = []) -> List<Booking> {
  var booked = List<Booking>()
  for each_job in in_order(given) {
    var next = Booking { job: each_job, delay: 0 }
    while each_job.priority != :fixed and in_the_way(booked, next, lines, gap).size > 0 {
      while in_the_way(booked, next, lines, gap).size > 0 { next.delay += 1 }
      while next.delay % each_job.delay_unit != 0 { next.delay += 1 }
    }

    booked.push(next)
  }

  booked
}

// Every unbroken run of steps in which two crews are too close, earliest first.
pub fn all_clashes(bookings: [Booking], gap: Int) -> List<Clash> {
  var found = List<Clash>()
  for lower, b in bookings {
    for upper, a in bookings[..lower] {
      steps = clash_steps(a.job, a.delay, b.job, b.delay, gap)
      for at, step in steps {
        if at > 0 and steps[at - 1] == step - 1 {
          found[found.size - 1].steps.last = step
        } else {
          found.push(Clash { upper, lower, steps: Span { first: step, last: step } })
        }
      }
    }
  }

  found.sorted_by(clash => clash.steps.first)
}

// The first step of a clash in which its crews overlap.
pub fn meeting(clash: Clash, bookings: [Booking]) -> Int? {
  a = bookings[clash.upper]
  b = bookings[clash.lower]
  clash_steps(a.job, a.delay, b.job, b.delay, 0)
    .first_where(step => clash.steps.first <= step <= clash.steps.last)
}

// The lowest and highest meter marks around a crew, from step `first` to step `last`.
pub fn road_used(booking: Booking, first: Int, last: Int) -> (Int, Int)? {
  var marks = List<Int>()
  for crew in booking.job.legs {
    for step in first..=last {
      if not crew.start.minute <= step / 100 - booking.delay < crew.end.minute { continue }
      for edge in [step, step + 1] {
        (top, bottom) = position(crew, booking.delay, edge)
        marks.extend([top.floor_div(bottom), top.ceil_div(bottom) + crew.length])
      }
    }
  }

  (try marks.min(), try marks.max())
}

// Where a clash is, from step `first` to step `last`. Whether or not the two crews' stretches
// overlap, it lies between the middle two of their four ends.
pub fn place(clash: Clash, bookings: [Booking], first: Int, last: Int) -> (Int, Int)? {
  from = max(first, clash.steps.first)
  to = min(last, clash.steps.last)
  a = try road_used(bookings[clash.upper], from, to)
  b = try road_used(bookings[clash.lower], from, to)
  ends = [a.0, a.1, b.0, b.1].sorted()
  (ends[1], ends[2])
}

// Following is tried at points that are a whole number of specks along the road, and timed in
// ticks. A small crew passes each such point at an even tick, since 27,720 divides by any travel up
// to 12.
pub const specks_per_meter = 10_000
pub const ticks_per_minute = 2 * 27_720 * specks_per_meter

fn is_on(crew: Leg, point: Int, time: Int) -> Bool {
  whole = (crew.end.minute - crew.start.minute) * ticks_per_minute
  done = time - crew.start.minute * ticks_per_minute
  near_end = crew.start.meter * whole + (crew.end.meter - crew.start.meter) * done
  near_end * specks_per_meter < point * whole < (near_end + crew.length * whole) * specks_per_meter
}

// The ticks at which a crew first arrives at a point and last leaves it, or none if it's never
// there.
pub fn visit(booking: Booking, point: Int) -> (Int, Int)? {
  var times = List<Int>()
  for crew in booking.job.legs {
    from = crew.start.minute * ticks_per_minute
    to = crew.end.minute * ticks_per_minute
    travel = (crew.end.meter - crew.start.meter) * specks_per_meter

    // It can only get on or off the point as the leg starts or ends, or as one of its ends passes.
    var changes: List<Int> = [from, to]
    for end in [crew.start.meter, crew.start.meter + crew.length] {
      if travel != 0 {
        changes.push(from + (point - end * specks_per_meter) * (to - from) / travel)
      }
    }

    changes = changes.filter(time => from <= time <= to).sorted()
    for i in 1..changes.size {
      if is_on(crew, point, (changes[i - 1] + changes[i]) / 2) { times.extend(changes[i - 1..=i]) }
    }
  }

  delay = booking.delay * ticks_per_minute
  ((try times.min()) + delay, (try times.max()) + delay)
}

// The whole meters, and a speck to either side of each. Two small crews' times at a whole meter
// differ by whole 144ths of a minute, and a speck of road changes that by much less, so these miss
// nothing.
fn points() -> List<Int> {
  List.filled_by(17, meter => meter * specks_per_meter).flat_map(at => [at - 1, at, at + 1])
}

pub fn share_road(a: Job, b: Job) -> Bool {
  points()
    .any(point => [a, b].all(each => visit(Booking { job: each, delay: 0 }, point) is not none))
}

// The points at which the follower arrives less than `minutes` after its leader has left, in order.
pub fn points_too_soon(leader: Booking, follower: Booking, minutes: Int) -> List<Int> {
  points().filter(point => {
    (_, left) = visit(leader, point) else return false
    (arrived, _) = visit(follower, point) else return false
    arrived < left + minutes * ticks_per_minute
  })
}

// The fewest whole minutes that the follower would have to move.
pub fn minutes_too_soon(leader: Booking, follower: Booking, minutes: Int) -> Int {
  var moved = copy follower
  while not points_too_soon(leader, moved, minutes).is_empty() { moved.delay += 1 }
  moved.delay - follower.delay
}

// The meter marks around the points at which the follower is too soon.
pub fn place_too_soon(leader: Booking, follower: Booking, minutes: Int) -> (Int, Int)? {
  found = points_too_soon(leader, follower, minutes)
  ((try found.min()).floor_div(specks_per_meter), (try found.max()).ceil_div(specks_per_meter))
}
