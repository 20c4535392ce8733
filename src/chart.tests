import ./model { SmallJobs, Tiny }

fn booking(delay: Int, length: Int, route: [(Int, Int)]) -> Booking {
  Booking { job: model.job("crew", 1, length, route), delay }
}

fn drawing(bookings: [Booking], gap: Int, width: Cells, height: Cells) -> Text {
  draw(bookings, clashes.find(bookings, gap), width, height) else ""
}

test "a chart shows moves, pauses, delays and clashes" {
  bookings = [
    booking(0, 2, [(0, 105), (2, 109), (4, 109), (6, 113)]),
    booking(3, 1, [(0, 117), (4, 109)]),
  ]

  expect drawing(bookings, 0, 20, 10) == """
         105  110 m
    min .|----|-------.
      0 |AAAA         |
      1 |  AAAA       |
      2 |    AA       |
      3 |    AA    BBB|
      4 |    AAAABBB  |
      5 |      ###A   |
      6 |    BBB      |
      7 '-------------'
    A column is 1 m and a row is 1 min.
    # is a clash. + is crews that share a cell, but don't clash there.

    """
}

test "crews that share a cell at a safe distance aren't drawn as a clash" {
  bookings = [
    booking(0, 1, [(0, 0), (1, 0)]),
    booking(0, 1, [(0, 50), (1, 50)]),
    booking(0, 1, [(0, 999), (1, 999)]),
  ]

  expect drawing(bookings, 49, 10, 10).contains("0 |+        C|")
  expect drawing(bookings, 50, 10, 10).contains("0 |#        C|")
}

test "a small job still shows beside the largest" {
  most = 1_000_000_000
  bookings = [booking(0, 1, [(0, 0), (1, 0)]), booking(most, most, [(0, 0), (most, most)])]
  expect drawing(bookings, 0, 10, 10).contains(" 0 |A         |")
}

test "an axis takes the finest round scale that fits" {
  expect Axis.fitting(Span { first: 0, last: 200 }, 10) == Axis { origin: 0, scale: 20, size: 10 }
  expect Axis.fitting(Span { first: 30, last: 230 }, 10) == Axis { origin: 25, scale: 25, size: 9 }
}

test "a chart fits its size, and a row has a # just if it has a clash" (
  small_jobs: SmallJobs,
  gap: Tiny,
  more_cells: Tiny,
) {
  bookings = model.jobs(small_jobs).map(job => Booking { job, delay: 0 })
  (minutes, _) = extents(bookings) else return
  most = 10 + more_cells * 4
  time = Axis.fitting(minutes, most)

  var clashing_rows = Set<Int>()
  for index, b in bookings {
    for a in bookings[..index] {
      for step in model.clash_steps(a.job, 0, b.job, 0, gap) {
        clashing_rows.add((step / 100 - time.origin) / time.scale)
      }
    }
  }

  text = drawing(bookings, gap, most, most)
  rows = text.lines().filter(line => line.ends_with("|"))
  expect rows.size == time.size and rows.size <= most
  for index, row in rows {
    expect row.size <= "min ||".size + most
    expect row.contains("#") == clashing_rows.has(index)
  }
}
