import ./model { Small, SmallJobs, Tiny, crew }
import ./plan { Job }

fn drawing(bookings: [Booking], gap: Int, width: Cells, height: Cells) -> Text {
  draw(bookings, clashes.find(bookings, gap), width, height) else ""
}

test "a chart shows moves, pauses, delays and clashes" {
  bookings = [
    crew(2, [(0, 105), (2, 109), (4, 109), (6, 113)]),
    crew(1, [(0, 117), (4, 109)], delay: 3),
  ]

  expect drawing(bookings, 0, 20, 10) == """
         105  110 m
    min .|----|-------.
      0 |AAAA         |
      1 |  AAAA       |
      2 |    AA       |
      3 |    AA    BBB|
      4 |    AAAABBB  |
      5 |      ###A   |
      6 |    BBB      |
      7 '-------------'
    A column is 1 m and a row is 1 min.
    # is a clash. + is crews that share a cell, but don't clash there.

    """
}

test "crews that share a cell at a safe distance aren't drawn as a clash" {
  bookings = [crew(1, [(0, 0), (1, 0)]), crew(1, [(0, 50), (1, 50)]), crew(1, [(0, 999), (1, 999)])]

  expect drawing(bookings, 49, 10, 10).contains("0 |+        C|")
  expect drawing(bookings, 50, 10, 10).contains("0 |#        C|")
}

test "a small job still shows beside the largest" {
  most = 1_000_000_000
  bookings = [crew(1, [(0, 0), (1, 0)]), crew(most, [(0, 0), (most, most)], delay: most)]
  expect drawing(bookings, 0, 10, 10).contains(" 0 |A         |")
}

test "an axis takes the finest round scale that fits" {
  expect Axis.fitting(Stretch { from: 0, to: 200 }, 10) == Axis { origin: 0, scale: 20, size: 10 }
  expect Axis.fitting(Stretch { from: 30, to: 230 }, 10) == Axis { origin: 25, scale: 25, size: 9 }
}

test "an axis has every round scale" {
  for scale in [1, 2, 3, 4, 5, 6, 8, 10, 15, 20, 25, 30, 40, 50, 60, 80, 100, 150] {
    expect Axis.fitting(Stretch { from: 0, to: 10 * scale }, 10).scale == scale
  }
}

test "a chart begins when the first crew does, after its delay" {
  expect read_chart(drawing([crew(1, [(0, 0), (2, 0)], delay: 7)], 0, 10, 10)).time
    == Axis { origin: 7, scale: 1, size: 2 }
}

test "a chart fits its size, and a row has a # just if it has a clash" (
  small_jobs: SmallJobs,
  gap: Tiny,
  more_cells: Tiny,
) {
  bookings = model.jobs(small_jobs).map(job => Booking { job, delay: 0 })
  (minutes, _) = extents(bookings) else return
  most = 10 + more_cells * 4
  time = Axis.fitting(minutes, most)

  var clashing_rows = Set<Int>()
  for index, b in bookings {
    for a in bookings[..index] {
      for step in model.clash_steps(a.job, 0, b.job, 0, gap) {
        clashing_rows.add((step / 100 - time.origin) / time.scale)
      }
    }
  }

  text = drawing(bookings, gap, most, most)
  rows = text.lines().filter(line => line.ends_with("|"))
  expect rows.size == time.size and rows.size <= most
  for index, row in rows {
    expect row.size <= "min ||".size + most
    expect row.contains("#") == clashing_rows.has(index)
  }
}

test "a clash that travels is marked in each row only where it is then" {
  bookings = [crew(2, [(0, 0), (3, 6)]), crew(2, [(0, 1), (3, 7)])]
  expect drawing(bookings, 0, 10, 10).contains("""
      0 |A###B    |
      1 |  A###B  |
      2 |    A###B|
    """)
}

test "each of 52 jobs has its own letter, and then the letters start again" {
  alphabet = "ABCDEFGHIJKLMNOPQRSTUVWXYZ"
  letters = alphabet + alphabet.lower_ascii()
  bookings = List.filled_by(107, meter => crew(1, [(0, meter), (1, meter)]))
  expect drawing(bookings, 0, 107, 10).contains("0 |{letters}{letters}ABC|")
}

// A chart as its reader sees it, from the printed text alone.
type Printed { time: Axis, road: Axis, rows: List<Text> }

fn number(word: Str) -> Int { word.trim().to_int() else panic("{word} isn't a number") }

// Also checks that every label on both axes is true.
fn read_chart(text: Str) -> Printed {
  [labels, rule, .., bottom, scales, _legend] = text.lines() else panic("the chart has a frame")
  ["A", "column", "is", meters, "m", "and", "a", "row", "is", minutes, "min."] =
    scales.words().list() else panic("the chart gives its scales")

  margin = rule.find('.') else panic("the frame has a corner")
  ticks = rule[margin + 1..rule.size - 1]
  marks_given = labels.trim_suffix(" m").words().map(word => number(word))
  road = Axis { origin: marks_given[0], scale: number(meters), size: ticks.size }
  expect marks_given.size == ticks.count("|")
  for meter in marks_given {
    column = (meter - road.origin) / road.scale
    expect road.origin + column * road.scale == meter and ticks[column] == '|'
    expect labels[margin + column..].starts_with(" {meter} ")
  }

  lines = text.lines().filter(line => line.ends_with("|"))
  time = Axis { origin: number(lines[0][..margin]), scale: number(minutes), size: lines.size }
  for row, line in lines + [bottom] {
    expect number(line[..margin]) == time.origin + row * time.scale and line.size == rule.size
  }

  Printed { time, road, rows: lines.map(line => "{line[margin + 1..line.size - 1]}") }
}

// Whether a stretch of road is partly in the cell that starts at `from`. A mere point is in the
// cell that starts at it or before it.
fn touches(stretch: (Int, Int)?, from: Int, meters: Int) -> Bool {
  stretch is some((low, high)) and low < from + meters and (from < high or from == low)
}

// The row for the steps from `first` to `last`, with each cell worked out by itself.
fn model_row(bookings: [Booking], found: [Clash], road: Axis, first: Int, last: Int) -> Text {
  crews = bookings.map(booking => model.road_used(booking, first, last))
  places = found.map(clash => model.place(clash, bookings, first, last))
  var row = ""
  for column in 0..road.size {
    from = road.origin + column * road.scale
    here = List.filled_by(crews.size, i => i).filter(i => touches(crews[i], from, road.scale))
    row += match here {
      _ if places.any(place => touches(place, from, road.scale)) => "#"
      [] => " "
      [only] => "ABCDEF"[only..only + 1]
      else => "+"
    }
  }

  row
}

// The job on a longer road, further along it, so that the axis needs larger cells.
fn stretched(job: Job, factor: Int, offset: Int) -> Job {
  var moved = copy job
  moved.legs = job.legs.map(
    leg => model.leg(
      (leg.start.minute, leg.start.meter * factor + offset),
      (leg.end.minute, leg.end.meter * factor + offset),
      leg.length,
    )
  )
  moved
}

test "every cell of a chart is the model's, and no work is off its edges" (
  small_jobs: SmallJobs,
  gap: Small,
  delay: Tiny,
  stretch: Tiny,
  offset: u16,
  more_columns: Small,
  more_rows: Small,
) {
  // At seven times their speed, the crews still can't pass each other within one step.
  var bookings = List<Booking>()
  for index, job in model.jobs(small_jobs) {
    bookings.push(Booking { job: stretched(job, 1 + 2 * stretch, offset), delay: index * delay })
  }

  text = drawing(bookings, gap, 10 + more_columns, 10 + more_rows)
  expect text.is_empty() == bookings.is_empty()
  if bookings.is_empty() { return }

  Printed { time, road, rows } = read_chart(text)
  expect road.size <= 10 + more_columns and time.size <= 10 + more_rows
  for booking in bookings {
    for leg in booking.job.legs {
      for point in [leg.start, leg.end] {
        expect 0 <= point.minute + booking.delay - time.origin <= time.size * time.scale
        expect 0 <= point.meter - road.origin <= road.size * road.scale - leg.length
      }
    }
  }

  found = model.all_clashes(bookings, gap)
  for index, row in rows {
    minute = time.origin + index * time.scale
    expect row == model_row(bookings, found, road, minute * 100, (minute + time.scale) * 100 - 1)
  }
}
