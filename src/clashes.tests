import ./model { SmallJobs, Tiny }

fn crew(length: Int, route: [(Int, Int)]) -> Booking {
  Booking { job: model.job("crew", 1, length, route), delay: 0 }
}

test "a crew that catches up is too close before it meets the other" {
  bookings = [crew(10, [(0, 100), (100, 1100)]), crew(10, [(0, 0), (50, 2000)])]
  [clash] = find(bookings, 20) else panic("there's one clash")

  // It starts 90 m behind and gains 30 m a minute: too close from 2 1/3 to 4 1/3, and level at 3.
  expect clash == Clash { upper: 0, lower: 1, steps: Span { first: 233, last: 433 } }
  expect clash.meeting(bookings) == 300
  expect clash.place(bookings, clash.steps) == Span { first: 123, last: 154 }
}

test "crews that only work too close don't meet, and their place is the road between them" {
  bookings = [crew(20, [(0, 100), (10, 100)]), crew(20, [(5, 150), (30, 150)])]
  [clash] = find(bookings, 31) else panic("there's one clash")
  expect clash.steps == Span { first: 500, last: 999 }
  expect clash.meeting(bookings) is none
  expect clash.place(bookings, clash.steps) == Span { first: 120, last: 150 }
}

test "a clash that lasts through a pause is one, and crews that pass twice have two" {
  post = crew(10, [(0, 50), (100, 50)])
  expect find([post, crew(10, [(0, 0), (5, 50), (20, 50), (25, 100)])], 0).map(clash => clash.steps)
    == [Span { first: 400, last: 2099 }]

  bookings = [post, crew(10, [(0, 0), (10, 100), (20, 0)])]
  expect find(bookings, 10).map(clash => clash.meeting(bookings)) == [some(400), some(1400)]
}

test "the clashes are the model's" (small_jobs: SmallJobs, gap: Tiny, delay: Tiny) {
  var bookings = List<Booking>()
  for index, job in model.jobs(small_jobs) { bookings.push(Booking { job, delay: index * delay }) }

  var expected = List<Clash>(), meetings = Map<(Int, Int), List<Int>>()
  for lower, b in bookings {
    for upper, a in bookings[..lower] {
      meetings[(upper, lower)] = model.clash_steps(a.job, a.delay, b.job, b.delay, 0)
      steps = model.clash_steps(a.job, a.delay, b.job, b.delay, gap)
      for at, step in steps {
        if at > 0 and steps[at - 1] == step - 1 {
          expected[expected.size - 1].steps.last = step
        } else {
          expected.push(Clash { upper, lower, steps: Span { first: step, last: step } })
        }
      }
    }
  }

  found = find(bookings, gap)
  expect found == expected.sorted_by(clash => clash.steps.first)
  for clash in found {
    overlaps = meetings.get((clash.upper, clash.lower)) else panic("every pair was tried")
    expect clash.meeting(bookings) == overlaps.first_where(step => clash.steps.has(step))
  }
}
