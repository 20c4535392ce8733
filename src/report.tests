import ./geometry { max_number }
import ./model { Tiny }
import ./plan { Job }

// Most numbers are at an end of their range, where the arithmetic is likeliest to overflow.
type Extreme = least | next_to_least | next_to_most | most | other(Meters)

fn Extreme.value(self) -> Int {
  match self {
    :least => 0
    :next_to_least => 1
    :next_to_most => max_number - 1
    :most => max_number
    :other(n) => n
  }
}

data ExtremeJob { rank: Tiny, length: Extreme, from: Extreme, to: Extreme, stops: Stops }
type Stops = List<(Extreme, Extreme)> where it.size <= 3
type ExtremeJobs = List<ExtremeJob> where it.size <= 6

// With fewer than two stops, the crew takes all the time there is to go from `from` to `to`.
fn ExtremeJob.job(self) -> Job {
  var route = @stops.map(((minute, meter)) => (minute.value(), meter.value())).sorted()
  route.dedup_by(point => point.0)
  if route.size < 2 { route = [(0, @from.value()), (max_number, @to.value())] }
  model.job("crew", @rank, max(@length.value(), 1), route)
}

// The slow model can't step through plans of this size, so this checks what must never happen.
test "at any size, the report is printed, and its chart hides no crew and no clash" (
  extreme_jobs: ExtremeJobs,
  gap: Extreme,
  as_planned: Bool,
) {
  outcome = Outcome.of(Plan.new(gap.value(), extreme_jobs.map(job => job.job())))
  bookings = if as_planned { outcome.planned } else { outcome.revised }
  found = if as_planned { outcome.planned_clashes } else { outcome.remaining_clashes }
  expect outcome.tables().count("crew") >= bookings.size + 2 * found.size

  rows = outcome.chart(as_planned, 12, 10).lines().filter(line => line.ends_with("|"))
  cells = rows.join("")
  expect cells.contains("#") == not found.is_empty()
  for index in 0..bookings.size {
    expect cells.has("ABCDEF"[index]) or cells.contains("+") or cells.contains("#")
  }
}
