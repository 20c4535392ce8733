// A slow and obvious version of the printed report, for tests to compare with. It gets its answers
// from model.tests, and lays them out without the help of report.stet.

import unicode
import ./booking { Booking }
import ./chart { Cells }
import ./clashes { Clash }
import ./model
import ./plan { Follow, Job }

fn minutes_text(step: Int) -> Text { (F64(step) / 100.0).to_fixed(2) }

fn expected_clashes(title: Str, found: [Clash], bookings: [Booking]) -> Text {
  if found.is_empty() { return "{title}: none\n" }

  var rows: List<List<Text>> = [["Job", "With", "From min", "To min", "Where", "What happens"]]
  for clash in found {
    (low, high) = model.place(clash, bookings, clash.steps.first, clash.steps.last)
      else panic("a clash has a place")
    rows.push([
      bookings[clash.upper].job.name,
      bookings[clash.lower].job.name,
      minutes_text(clash.steps.first),
      minutes_text(clash.steps.last + 1),
      "{low} to {high} m",
      model.meeting(clash, bookings).map(step => "meet at {minutes_text(step)}") else "too close",
    ])
  }

  "{title}: {found.size}\n" + unicode.format_table(rows, [:left, :left, :right, :right])
}

// The rows for the follow lines that are broken.
fn broken_lines(bookings: [Booking], follows: [Follow]) -> List<List<Text>> {
  var rows = List<List<Text>>()
  for follower, behind in bookings {
    for leader, ahead in bookings {
      line = follows.first_where(each => each.follower == follower and each.leader == leader)
        else continue
      (low, high) = model.place_too_soon(ahead, behind, line.minutes) else continue
      minutes = model.minutes_too_soon(ahead, behind, line.minutes)
      rows.push([behind.job.name, ahead.job.name, "{minutes}", "{low} to {high} m"])
    }
  }

  rows
}

fn expected_order(title: Str, bookings: [Booking], follows: [Follow]) -> Text? {
  if follows.is_empty() { return none }
  var rows = broken_lines(bookings, follows)
  if rows.is_empty() { return "{title}: none\n" }

  rows.insert(0, ["Job", "Follows", "Minutes too soon", "Where"])
  "{title}: {rows.size - 1}\n" + unicode.format_table(rows, [:left, :left, :right])
}

// A name as "Waits for" has it.
fn expected_entry(name: Text) -> Text {
  if name[0] == '"' or name.contains(",") {
    ["", name.split('"').list().join(`""`), ""].join(`"`)
  } else {
    name
  }
}

fn expected_bookings(bookings: [Booking], follows: [Follow], gap: Int) -> Text {
  if bookings.is_empty() { return "Revised plan: no jobs\n" }

  var rows: List<List<Text>> = [
    ["Mark", "Job", "Priority", "Delay", "Start", "Finish", "Waits for"],
  ]
  for index, booking in bookings {
    Booking { job, delay } = booking
    minutes = job.legs.flat_map(leg => [leg.start.minute + delay, leg.end.minute + delay])
    sooner = Booking { job, delay: delay - job.delay_unit }
    in_the_way = model.in_the_way(bookings[..index], sooner, follows, gap)

    rows.push([
      "ABCDEF"[index..index + 1],
      job.name,
      if job.priority is :ranked(rank) { "{rank}" } else { "fixed" },
      "{delay}",
      "{minutes[0]}",
      "{minutes[minutes.size - 1]}",
      if delay > 0 { in_the_way.map(expected_entry).join(", ") } else { "" },
    ])
  }

  "Revised plan, in minutes:\n"
    + unicode.format_table(rows, [:left, :left, :right, :right, :right, :right])
}

// The exit code and the output for a plan. chart.tests checks how a chart is drawn, so this only
// models what it's drawn from.
pub fn expected_report(
  jobs: [Job],
  follows: [Follow],
  gap: Int,
  as_planned: Bool,
  width: Cells,
  height: Cells,
) -> (u8, Text) {
  revised = model.revise(jobs, gap, follows)
  planned = revised.map(booking => Booking { job: booking.job, delay: 0 })
  planned_clashes = model.all_clashes(planned, gap)
  remaining = model.all_clashes(revised, gap)

  var expected = [
    some(expected_clashes("Clashes as planned", planned_clashes, planned)),
    expected_order("Out of order as planned", planned, follows),
    expected_bookings(revised, follows, gap),
    expected_clashes("Clashes that remain, between fixed jobs", remaining, revised),
    expected_order("Fixed jobs that remain out of order", revised, follows),
  ]
    .filter_map(text => text)
    .join("\n")
  if as_planned {
    if chart.draw(planned, planned_clashes, width, height) is some(text) {
      expected += "\nChart as planned:\n{text}"
    }
  } else if chart.draw(revised, remaining, width, height) is some(text) {
    expected += "\nRevised chart:\n{text}"
  }

  is_clear = remaining.is_empty() and broken_lines(revised, follows).is_empty()
  (if is_clear { 0 } else { 1 }, expected)
}
