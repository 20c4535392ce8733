import ./geometry { max_number }
import ./model { SmallFollows, Tiny }
import ./odd_characters { NamePiece, blanks, on_screen }
import ./plan { Job }

// Most numbers are at an end of their range, where the arithmetic is likeliest to overflow.
type Extreme = least | next_to_least | next_to_most | most | other(Meters)

fn Extreme.value(self) -> Int {
  match self {
    :least => 0
    :next_to_least => 1
    :next_to_most => max_number - 1
    :most => max_number
    :other(n) => n
  }
}

data ExtremeJob { rank: Tiny, length: Extreme, from: Extreme, to: Extreme, stops: Stops }
type Stops = List<(Extreme, Extreme)> where it.size <= 3
type ExtremeJobs = List<ExtremeJob> where it.size <= 6

// With fewer than two stops, the crew takes all the time there is to go from `from` to `to`.
fn ExtremeJob.job(self) -> Job {
  var route = @stops.map(((minute, meter)) => (minute.value(), meter.value())).sorted()
  route.dedup_by(point => point.0)
  if route.size < 2 { route = [(0, @from.value()), (max_number, @to.value())] }
  model.job("crew", @rank, max(@length.value(), 1), route)
}

// The slow model can't step through plans of this size, so this checks what must never happen.
test "at any size, the report is printed, and its chart hides no crew and no clash" (
  extreme_jobs: ExtremeJobs,
  gap: Extreme,
  as_planned: Bool,
) {
  outcome = Outcome.of(Plan.new(gap.value(), extreme_jobs.map(job => job.job())))
  bookings = if as_planned { outcome.planned } else { outcome.revised }
  found = if as_planned { outcome.planned_clashes } else { outcome.remaining_clashes }
  expect outcome.tables().count("crew") >= bookings.size + 2 * found.size

  rows = outcome.chart(as_planned, 12, 10).lines().filter(line => line.ends_with("|"))
  cells = rows.join("")
  expect cells.contains("#") == not found.is_empty()
  for index in 0..bookings.size {
    expect cells.has("ABCDEF"[index]) or cells.contains("+") or cells.contains("#")
  }
}

test "broken follow lines are listed by follower and then leader, as planned and as revised" {
  var plan = Plan.new(0, [
    model.job("Booked", 0, 10, [(30, 0), (40, 0)]),
    model.job("West", 1, 10, [(0, 0), (25, 0)]),
    model.job("Marking", 2, 5, [(0, 5), (10, 5)]),
  ])
  plan.add_follow(Follow { follower: 2, leader: 1, minutes: 0 })
  plan.add_follow(Follow { follower: 0, leader: 2, minutes: 20 })
  plan.add_follow(Follow { follower: 2, leader: 0, minutes: 1 })
  plan.add_follow(Follow { follower: 0, leader: 1, minutes: 6 })

  tables = Outcome.of(plan).tables()
  expect tables.contains("""

    Out of order as planned: 3
    Job      Follows  Minutes too soon  Where
    Booked   West                    1  0 to 10 m
    Marking  Booked                 41  5 to 10 m
    Marking  West                   25  5 to 10 m

    Revised plan, in minutes:
    """)
  expect tables.ends_with("""
    Clashes that remain, between fixed jobs: none

    Fixed jobs that remain out of order: 2
    Job     Follows  Minutes too soon  Where
    Booked  West                    1  0 to 10 m
    Booked  Marking                41  5 to 10 m

    """)
}

test "at any size, only fixed jobs remain out of order, and each is told how far and where" (
  extreme_jobs: ExtremeJobs,
  lines: SmallFollows,
  minutes: Extreme,
) {
  var plan = Plan.new(0, extreme_jobs.map(job => job.job()))
  if plan.jobs.is_empty() { return }
  for line in lines {
    size = plan.jobs.size
    follow = Follow {
      follower: line.follower % size,
      leader: line.leader % size,
      minutes: minutes.value(),
    }

    if follow.can_be_scheduled(plan.jobs) { plan.add_follow(follow) }
  }

  outcome = Outcome.of(plan)
  expect outcome.remaining_breaches.all(breach => plan.jobs[breach.follow.follower].is_fixed())
  found = outcome.planned_breaches + outcome.remaining_breaches
  expect found.all(breach => breach.minutes_too_soon > 0 and not breach.meters.is_empty())
  expect outcome.tables().count("crew") >= plan.jobs.size + 2 * found.size
}

test "at any size, a rounded delay is a multiple, brings no clash and is explained" (
  extreme_jobs: ExtremeJobs,
  units: [Extreme; 6],
  gap: Extreme,
) {
  jobs = List.filled_by(extreme_jobs.size, i => Job {
    ..extreme_jobs[i].job(),
    delay_unit: max(units[i].value(), 1),
  })

  outcome = Outcome.of(Plan.new(gap.value(), jobs))
  expect outcome.remaining_clashes.all(clash => outcome.revised[clash.lower].job.is_fixed())
  for index, booking in outcome.revised {
    expect booking.delay % booking.job.delay_unit == 0
    expect waiting.waits_for(outcome.revised, index, [], outcome.gap).is_empty()
      == (booking.delay == 0)
  }

  expect outcome.tables().count("crew") >= jobs.size
  expect outcome.chart(false, 12, 10).is_empty() == jobs.is_empty()
}

// With few pieces besides commas and quotes, most lists have some.
type ListPiece = NamePiece where it is :e | :comma | :quote or it.seen.is_blank()
type OddName = List<ListPiece> where it.size <= 5
type OddNames = List<OddName> where 1 <= it.size <= 4

// The printed "Waits for" of a job that waits for a fixed job of each name.
fn waits_for_cell(names: [Text]) -> Text {
  var jobs = List.filled_by(names.size, i => model.job(names[i], 0, 1, [(0, i), (1, i)]))
  jobs.push(model.job("Last", 1, names.size, [(0, 0), (99, 0)]))
  (_, some(rest)) = Outcome.of(Plan.new(0, jobs)).tables().cut_text(" 100  ")
    else panic("the last job finishes at 100")
  rest.lines()[0]
}

// Reads a list as a person would. Each name comes with whether it was in quotes.
fn read_list(cell: Str) -> List<(Text, Bool)> {
  var found = List<(Text, Bool)>()
  var name = "", is_quoted = false, is_in_quotes = false
  for c in "{on_screen(cell)},".chars {
    if c == ',' and not is_in_quotes {
      found.push((name.trim(), is_quoted))
      name = ""
      is_quoted = false
    } else if c == '"' and (is_quoted or name.is_blank()) {
      if is_quoted and not is_in_quotes { name.push('"') }  // It's the second of a pair.
      is_quoted = true
      is_in_quotes = not is_in_quotes
    } else {
      name.push_char(c)
    }
  }

  found
}

test "\"Waits for\" reads back as the names that it lists, with no needless quotes" (
  odd_names: OddNames,
) {
  // A plan can't have a blank name.
  names = odd_names
    .map(name => name.map(piece => "{piece.typed}").join(""))
    .filter(name => not on_screen(name).is_empty())
  if names.is_empty() { return }

  expect read_list(waits_for_cell(names))
    == names.map(on_screen).map(name => (name, name.has(',') or name.starts_with("\"")))
}

test "a name that only looks as if it begins with a quote is quoted too" {
  unseen = each(blanks)
  expect on_screen(waits_for_cell(["{unseen}\"a", "b\""])).replace(" ", "") == `"""a",b"`
}
