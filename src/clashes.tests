import ./model { SmallJobs, Tiny, crew }

test "a crew that catches up is too close before it meets the other" {
  bookings = [crew(10, [(0, 100), (100, 1100)]), crew(10, [(0, 0), (50, 2000)])]
  [clash] = find(bookings, 20) else panic("there's one clash")

  // It starts 90 m behind and gains 30 m a minute: too close from 2 1/3 to 4 1/3, and level at 3.
  expect clash == Clash { upper: 0, lower: 1, steps: Span { first: 233, last: 433 } }
  expect clash.meeting(bookings) == 300
  expect clash.place(bookings, clash.steps) == Stretch { from: 123, to: 154 }
}

test "crews that only work too close don't meet, and their place is the road between them" {
  bookings = [crew(20, [(0, 100), (10, 100)]), crew(20, [(5, 150), (30, 150)])]
  [clash] = find(bookings, 31) else panic("there's one clash")
  expect clash.steps == Span { first: 500, last: 999 }
  expect clash.meeting(bookings) is none
  expect clash.place(bookings, clash.steps) == Stretch { from: 120, to: 150 }
}

test "a clash that lasts through a pause is one, and crews that pass twice have two" {
  post = crew(10, [(0, 50), (100, 50)])
  expect find([post, crew(10, [(0, 0), (5, 50), (20, 50), (25, 100)])], 0).map(clash => clash.steps)
    == [Span { first: 400, last: 2099 }]

  bookings = [post, crew(10, [(0, 0), (10, 100), (20, 0)])]
  expect find(bookings, 10).map(clash => clash.meeting(bookings)) == [some(400), some(1400)]
}

test "the clashes are the model's" (small_jobs: SmallJobs, gap: Tiny, delay: Tiny) {
  var bookings = List<Booking>()
  for index, job in model.jobs(small_jobs) { bookings.push(Booking { job, delay: index * delay }) }

  found = find(bookings, gap)
  expect found == model.all_clashes(bookings, gap)
  for clash in found {
    expect clash.meeting(bookings) == model.meeting(clash, bookings)

    place = clash.place(bookings, clash.steps)
    expect model.place(clash, bookings, clash.steps.first, clash.steps.last)
      == (place.from, place.to)
  }
}
