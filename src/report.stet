// The tables and the chart that the command prints.

import unicode
import ./booking { Booking }
import ./breaches { Breach }
import ./chart { Cells }
import ./clashes { Clash }
import ./geometry { Meters, steps_per_minute }
import ./naming
import ./plan { Follow, Plan }
import ./promises { jobs_clash }
import ./schedule
import ./stretches { Stretch }
import ./waiting

// What the command works out from a plan. Other modules can only get one from `Outcome.of`.
pub type Outcome {
  pub readonly gap: Meters,
  pub readonly follows: List<Follow>,
  pub readonly planned: List<Booking>,
  pub readonly planned_clashes: List<Clash>,
  pub readonly planned_breaches: List<Breach>,
  pub readonly revised: List<Booking>,
  pub readonly remaining_clashes: List<Clash>,
  pub readonly remaining_breaches: List<Breach>,
}

// Many of the claims repeat those of the functions that this calls, on purpose. Here they show that
// each was given the right plan, and that its answer went in the right field.
pub fn Outcome.of(plan: Plan) -> Outcome {
  claim result.gap == plan.gap and result.follows == plan.follows

  // The plan as it was given, and all of its clashes.
  claim promises.keeps_jobs(result.planned, plan)
  claim every booking in result.planned { booking.delay == 0 }
  claim clashes.lists_exactly(result.planned_clashes, result.planned, plan.gap)
  claim clashes.lists_once(result.planned_clashes)

  // The revised plan, and all of its clashes.
  claim promises.keeps_jobs(result.revised, plan)
  claim promises.delays_are_rounded(result.revised)
  claim promises.delays_are_smallest(result.revised, plan.follows, plan.gap)
  claim promises.only_fixed_jobs_clash(result.revised, plan.gap)
  claim promises.only_fixed_jobs_are_too_soon(result.revised, plan.follows)
  claim clashes.lists_exactly(result.remaining_clashes, result.revised, plan.gap)
  claim clashes.lists_once(result.remaining_clashes)

  // The scheduler and the search for clashes agree: all that's left is between fixed jobs.
  claim every clash in result.remaining_clashes {
    plan.jobs[clash.upper].priority is :fixed and plan.jobs[clash.lower].priority is :fixed
  } by {
    prove clashes.lists(result.remaining_clashes, clash.upper, clash.lower, clash.steps.first)
  }

  // A pair of jobs is listed just if they're too close at some instant, without regard to steps.
  claim every lower, b in plan.jobs {
    every upper, a in plan.jobs[..lower] {
      clashes.lists_pair(result.planned_clashes, upper, lower) == jobs_clash(a, 0, b, 0, plan.gap)
    }
  } by {
    clashes.pair_is_listed(result.planned_clashes, result.planned, plan.gap, upper, lower)
  }

  // No crew is sent into a clash without a warning.
  claim every lower, b in result.revised {
    every upper, a in result.revised[..lower] {
      if jobs_clash(a.job, a.delay, b.job, b.delay, plan.gap) {
        clashes.lists_pair(result.remaining_clashes, upper, lower)
      }
    }
  } by {
    // Crews that still clash are fixed, so they have no delay.
    clashes.pair_is_listed(result.remaining_clashes, result.revised, plan.gap, upper, lower)
  }

  // The follow lines that are broken, as planned and as revised.
  claim breaches.lists_exactly(result.planned_breaches, result.planned, plan.follows)
  claim breaches.lists_exactly(result.remaining_breaches, result.revised, plan.follows)

  // No crew is sent in too soon, unless its job is fixed and there's a warning.
  claim every follow in plan.follows {
    if promises.is_broken(follow, result.revised) {
      plan.jobs[follow.follower].priority is :fixed
        and any breach in result.remaining_breaches { breach.follow == follow }
    }
  }

  planned = schedule.as_planned(plan)
  revised = schedule.revise(plan)
  Outcome {
    gap: plan.gap,
    follows: plan.follows,
    planned_clashes: clashes.find(planned, plan.gap),
    remaining_clashes: clashes.find(revised, plan.gap),
    planned_breaches: breaches.find(planned, plan.follows),
    remaining_breaches: breaches.find(revised, plan.follows),
    planned,
    revised,
  }
}

pub fn Outcome.tables(self) -> Text {
  var tables: List<Text> = [clash_table("Clashes as planned", @planned_clashes, @planned)]
  if not @follows.is_empty() {
    tables.push(breach_table("Out of order as planned", @planned_breaches, @planned))
  }

  tables.push(booking_table(@revised, @follows, @gap))
  tables.push(clash_table("Clashes that remain, between fixed jobs", @remaining_clashes, @revised))
  if not @follows.is_empty() {
    tables.push(breach_table("Fixed jobs that remain out of order", @remaining_breaches, @revised))
  }

  tables.join("\n")
}

// Returns the chart under a blank line and its title, or nothing if there are no jobs.
pub fn Outcome.chart(self, as_planned: Bool, width: Cells, height: Cells) -> Text {
  (title, drawing) = if as_planned {
    ("Chart as planned", chart.draw(@planned, @planned_clashes, width, height))
  } else {
    ("Revised chart", chart.draw(@revised, @remaining_clashes, width, height))
  }

  if drawing is some(text) { "\n{title}:\n{text}" } else { "" }
}

fn minutes(step: Int) -> Text {
  "{step / steps_per_minute}.{(step % steps_per_minute).zero_pad(2)}"
}

fn road_text(road: Stretch) -> Text { "{road.from} to {road.to} m" }

fn clash_table(title: Str, found: [Clash], bookings: [Booking]) -> Text {
  if found.is_empty() { return "{title}: none\n" }

  var rows: List<List<Text>> = [["Job", "With", "From min", "To min", "Where", "What happens"]]
  for clash in found {
    rows.push([
      bookings[clash.upper].job.name,
      bookings[clash.lower].job.name,
      minutes(clash.steps.first),
      minutes(clash.steps.last + 1),
      road_text(clash.place(bookings, clash.steps)),
      if clash.meeting(bookings) is some(step) { "meet at {minutes(step)}" } else { "too close" },
    ])
  }

  "{title}: {found.size}\n" + unicode.format_table(rows, [:left, :left, :right, :right])
}

fn breach_table(title: Str, found: [Breach], bookings: [Booking]) -> Text {
  if found.is_empty() { return "{title}: none\n" }

  var rows: List<List<Text>> = [["Job", "Follows", "Minutes too soon", "Where"]]
  for breach in found {
    rows.push([
      bookings[breach.follow.follower].job.name,
      bookings[breach.follow.leader].job.name,
      "{breach.minutes_too_soon}",
      road_text(Stretch.covering(breach.meters)),
    ])
  }

  "{title}: {found.size}\n" + unicode.format_table(rows, [:left, :left, :right])
}

fn booking_table(bookings: [Booking], follows: [Follow], gap: Meters) -> Text {
  if bookings.is_empty() { return "Revised plan: no jobs\n" }

  var rows: List<List<Text>> = [
    ["Mark", "Job", "Priority", "Delay", "Start", "Finish", "Waits for"],
  ]
  for index, booking in bookings {
    rows.push([
      "{Char(chart.mark(index))}",
      booking.job.name,
      if booking.job.priority is :ranked(rank) { "{rank}" } else { "fixed" },
      "{booking.delay}",
      "{booking.job.start().minute + booking.delay}",
      "{booking.job.finish().minute + booking.delay}",
      naming.list(waiting.waits_for(bookings, index, follows, gap)),
    ])
  }

  "Revised plan, in minutes:\n"
    + unicode.format_table(rows, [:left, :left, :right, :right, :right, :right])
}
