// The jobs on one road, in the order in which they get to use it.

import ./geometry { Leg, Meters, Minute, Point, max_number }
import ./spans { Span }

pub type Rank = Int where it >= 1
pub type Priority = fixed | ranked(Rank)

// A crew's shape on the chart. Each leg starts where and when the one before it ends.
pub type Legs = List<Leg>
  where it.size > 0 and every i in 1..it.size { it[i - 1].end == it[i].start }

pub proof fn legs_are_in_order(legs: [Leg]) {
  require every i in 1..legs.size { legs[i - 1].end == legs[i].start }
  claim every later in 0..legs.size {
    every earlier in 0..later { legs[earlier].end.minute <= legs[later].start.minute }
  }

  if legs.size > 1 { legs_are_in_order(legs[..legs.size - 1]) }
}

// A job can only be delayed by a multiple of this many minutes.
pub type DelayUnit = Int where 1 <= it <= max_number

pub data Job { name: Text, priority: Priority, legs: Legs, delay_unit: DelayUnit = 1 }

pub fn Job.is_fixed(self) -> Bool { @priority is :fixed }
pub fn Job.start(self) -> Point { @legs[0].start }
pub fn Job.finish(self) -> Point { @legs[@legs.size - 1].end }

// Returns `(from, to)`, where `@legs[from..to]` are the legs that are under way in `steps`.
pub fn Job.legs_in(self, delay: Int, steps: Span) -> (Size, Size) {
  claim result.0 <= result.1 <= @legs.size

  // These repeat `Leg.steps` and `steps_per_minute` on purpose, so that they check them too.
  claim every leg in @legs[..result.0] { 100 * (leg.end.minute + delay) <= steps.first }
  claim every leg in @legs[result.1..] { 100 * (leg.start.minute + delay) > steps.last }

  proof legs_are_in_order(@legs)
  from = @legs.partition_point(leg => leg.steps(delay).last < steps.first)
  to = @legs.partition_point(leg => leg.steps(delay).first <= steps.last)
  prove if to < @legs.size { 100 * (@legs[to].start.minute + delay) > steps.last }
  (from, max(from, to))
}

// The steps from the job's start to its finish.
pub fn Job.steps(self, delay: Int) -> Span {
  @legs[0].steps(delay).hull(@legs[@legs.size - 1].steps(delay))
}

// A lower number goes first, and fixed jobs go before all others.
fn Job.precedence(self) -> Int {
  match @priority {
    :fixed => 0
    :ranked(rank) => rank
  }
}

// This repeats `precedence` on purpose, so that the claim on Plan checks it.
pub spec fn may_go_before(a: Priority, b: Priority) -> Bool {
  a is :fixed or (a is :ranked(a_rank) and b is :ranked(b_rank) and a_rank <= b_rank)
}

// One job keeps `minutes` behind another. `follower` and `leader` are their places in the plan.
pub data Follow { follower: Size, leader: Size, minutes: Minute }

// A job's delay depends on its leaders', so they have to be taken first, unless it never moves.
pub fn Follow.can_be_scheduled(self, jobs: [Job]) -> Bool {
  @follower < jobs.size
    and @leader < jobs.size
    and (@leader < @follower or jobs[@follower].is_fixed())
}

// `gap` is the clear road that any two crews have to keep between them.
pub type Plan {
  pub readonly gap: Meters,
  pub readonly jobs: List<Job>,
  pub readonly follows: List<Follow> = [],
}
  claim every follow in @follows { follow.can_be_scheduled(@jobs) }
  claim every later in 0..@jobs.size {
    every earlier in 0..later {
      may_go_before(@jobs[earlier].priority, @jobs[later].priority)
    }
  }

// The jobs' indexes, in the order in which they get to use the road.
fn order_taken(jobs: [Job]) -> List<Int> {
  claim is_permutation(result, range_list(0, jobs.size))
  claim every later, b in result {
    every a in result[..later] { (jobs[a].precedence(), a) < (jobs[b].precedence(), b) }
  }

  indexes = List.filled_by(jobs.size, index => index)
  indexes.sorted_by(index => (jobs[index].precedence(), index))
}

pub fn Plan.new(gap: Meters, jobs: [Job]) -> Plan {
  claim result.gap == gap and is_permutation(result.jobs, jobs) and result.follows.is_empty()

  // Jobs of equal priority stay in the order that they're given in.
  claim every later, b in result.jobs {
    every a in result.jobs[..later] {
      if a.priority == b.priority { appears_before(jobs, a, b) }
    }
  }

  order = order_taken(jobs)
  proof permutation_map(order, range_list(0, jobs.size), index => jobs[index])
  prove identical(range_list(0, jobs.size).map(index => jobs[index]), jobs)
  Plan { gap, jobs: order.map(index => jobs[index]) }
}

// The place that each of these jobs gets in a plan, so that a follow line can name it.
pub fn places_in_plan(jobs: [Job]) -> List<Size> {
  claim every gap: Meters {
    every index, job in jobs { Plan.new(gap, jobs).jobs[result[index]] == job }
  }

  var places = List<Size>.filled(jobs.size, 0)
  order = order_taken(jobs)
  for place, index in order {
    invariant places.size == jobs.size

    // For the jobs that are done, `places` is the inverse of `order`.
    invariant every done in order[..place] {
      places[done] < order.size and order[places[done]] == done
    }

    places[index] = place
  }

  places
}

pub fn Plan.add_follow(edit self, follow: Follow) {
  require follow.can_be_scheduled(@jobs)
  claim @follows == old @follows + [follow]

  @follows.push(follow)
}
