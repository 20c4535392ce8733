import ./model { Small, Tiny, leg }

test "crews that pass between two whole minutes clash" {
  // They're 100 m apart at minutes 0 and 1, and have changed places.
  up = leg((0, 0), (1, 100), 1)
  down = leg((0, 100), (1, 0), 1)
  expect clashing_delays(up, 0, down, 0) == Span { first: 0, last: 0 }
  expect clashing_steps(up, 0, down, 0, 0) == Span { first: 49, last: 50 }
}

test "a clash that begins and ends inside one step counts for that step" {
  post = leg((0, 333_333), (1, 333_333), 1)
  rocket = leg((0, 0), (1, 1_000_000), 1)
  expect clashing_steps(post, 2, rocket, 2, 0) == Span { first: 233, last: 233 }
}

test "a fast crew can't start so soon that it would catch a slow one" {
  slow = leg((0, 0), (100, 1000), 10)
  fast = leg((0, 0), (50, 1000), 10)

  // With a delay of 53 it's at 940 m as the slow crew leaves, which is just the gap behind. Three
  // minutes early, it's just the gap ahead as the slow crew starts.
  expect clashing_delays(slow, 0, fast, 50) == Span { first: -2, last: 52 }
  expect clashing_delays(slow, 7, fast, 50) == Span { first: 5, last: 59 }
}

test "exactly the gap is far enough, and a crew may start as another finishes" {
  here = leg((0, 100), (10, 100), 20)
  there = leg((0, 150), (10, 150), 20)
  expect clashing_delays(here, 0, there, 30).is_empty()
  expect clashing_delays(here, 0, there, 31) == Span { first: -9, last: 9 }
}

test "the largest numbers are exact" {
  longer = leg((0, 0), (max_number, max_number), 1)
  shorter = leg((1, 0), (max_number, max_number), 1)
  expect clashing_delays(longer, 0, shorter, 0) == Span { first: -1, last: 0 }
  expect clashing_steps(longer, 0, shorter, 0, 0) == Span { first: 100, last: 99_999_999_999 }
}

data SmallLeg { minute: Tiny, more_minutes: Small, from: Small, to: Small, more_length: Tiny }

fn SmallLeg.leg(self) -> Leg {
  leg((@minute, @from), (@minute + 1 + @more_minutes, @to), 1 + @more_length)
}

test "the clashing delays and steps are the model's" (
  a: SmallLeg,
  a_delay: Tiny,
  b: SmallLeg,
  gap: Tiny,
) {
  delays = clashing_delays(a.leg(), a_delay, b.leg(), gap)
  for delay in -20..=20 {
    steps = model.close_steps(a.leg(), a_delay, b.leg(), delay, gap)
    expect delays.has(delay) == not steps.is_empty()

    found = clashing_steps(a.leg(), a_delay, b.leg(), delay, gap)
    expect List.filled_by(max(found.last - found.first + 1, 0), i => found.first + i) == steps
  }
}

test "the road used holds every place that the crew has been, and no whole meter more" (
  small: SmallLeg,
  delay: Tiny,
  from: Small,
  more_steps: u8,
) {
  only = small.leg()
  booking = model.crew(only.length, [only.start, only.end].map(at => (at.minute, at.meter)), delay)
  steps = Span { first: from * 70, last: from * 70 + more_steps }
  expect only.road_used(delay, steps).map(road => (road.from, road.to))
    == model.road_used(booking, steps.first, steps.last)
}
