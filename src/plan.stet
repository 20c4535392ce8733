// The jobs on one road, in the order in which they get to use it.

import ./geometry { Leg, Meters, Point }

pub type Rank = Int where it >= 1
pub type Priority = fixed | ranked(Rank)

// A crew's shape on the chart. Each leg starts where and when the one before it ends.
pub type Legs = List<Leg>
  where it.size > 0 and every i in 1..it.size { it[i - 1].end == it[i].start }

pub data Job { name: Text, priority: Priority, legs: Legs }

pub fn Job.is_fixed(self) -> Bool { @priority is :fixed }
pub fn Job.start(self) -> Point { @legs[0].start }
pub fn Job.finish(self) -> Point { @legs[@legs.size - 1].end }

// A lower number goes first, and fixed jobs go before all others.
fn Job.precedence(self) -> Int {
  match @priority {
    :fixed => 0
    :ranked(rank) => rank
  }
}

pub spec fn may_go_before(a: Priority, b: Priority) -> Bool {
  a is :fixed or (a is :ranked(a_rank) and b is :ranked(b_rank) and a_rank <= b_rank)
}

// `gap` is the clear road that any two crews have to keep between them.
pub type Plan { pub readonly gap: Meters, pub readonly jobs: List<Job> }
  claim every later in 0..@jobs.size {
    every earlier in 0..later {
      may_go_before(@jobs[earlier].priority, @jobs[later].priority)
    }
  }

pub fn Plan.new(gap: Meters, jobs: [Job]) -> Plan {
  claim result.gap == gap and is_permutation(result.jobs, jobs)

  // Jobs of equal priority stay in the order that they're given in.
  claim every later, b in result.jobs {
    every a in result.jobs[..later] {
      if a.priority == b.priority { appears_before(jobs, a, b) }
    }
  }

  Plan { gap, jobs: jobs.sorted_by(job => job.precedence()) }
}
