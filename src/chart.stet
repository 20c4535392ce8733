// Draws the crews as text, with distance across and time down.

import ./booking { Booking }
import ./clashes { Clash }
import ./geometry { meters_of, steps_per_minute }
import ./spans { Span }
import ./stretches { Stretch }

// The most columns or rows that a chart may take.
pub type Cells = Int where 10 <= it <= 1000

const marks = "ABCDEFGHIJKLMNOPQRSTUVWXYZabcdefghijklmnopqrstuvwxyz"
const blank: Ascii = ' '
const crowded: Ascii = '+'
const clashing: Ascii = '#'
const columns_per_label = 10

// The letter that stands for the job at this place in the list.
pub fn mark(index: Size) -> Ascii { marks[index % marks.size] }

// Cell 0 begins at `origin`, and each cell covers `scale` meters or minutes.
type Axis { origin: Int, scale: Int, size: Int }

// Returns the finest axis with a round scale that fits `extent` into `most` cells.
fn Axis.fitting(extent: Stretch, most: Cells) -> Axis {
  var magnitude = 1
  loop {
    for tenths in [10, 15, 20, 25, 30, 40, 50, 60, 80] {
      scale = magnitude * tenths / 10
      origin = extent.from.round_down(scale)
      size = (extent.to - origin).ceil_div(scale)
      if size <= most { return Axis { origin, scale, size } }
    }

    magnitude *= 10
  }
}

fn Axis.start_of(self, cell: Int) -> Int { @origin + cell * @scale }

// The cells that a stretch touches. A stretch with no length still gets one.
fn Axis.cells(self, stretch: Stretch) -> Span {
  first = (stretch.from - @origin) / @scale
  Span { first, last: max(first, (stretch.to - @origin).ceil_div(@scale) - 1) }
}

// The minutes and the meters between which all the work is done.
fn extents(bookings: [Booking]) -> (Stretch, Stretch)? {
  var found: (Stretch, Stretch)? = none
  for booking in bookings {
    for leg in booking.job.legs {
      time = Stretch { from: leg.start.minute + booking.delay, to: leg.end.minute + booking.delay }
      road = Stretch.covering(meters_of(leg))
      (all_time, all_road) = found else (time, road)
      found = (all_time.hull(time), all_road.hull(road))
    }
  }

  found
}

// A crew marks every cell that it touches, so that a short or a quick one can't vanish.
fn draw_row(bookings: [Booking], found: [Clash], road: Axis, steps: Span) -> Text {
  var row = List.filled(road.size, blank)
  for index, booking in bookings {
    columns = road.cells(booking.road_used(steps) else continue)
    for column in columns.first..=columns.last {
      row[column] = if row[column] == blank { mark(index) } else { crowded }
    }
  }

  for clash in found {
    if clash.steps.intersection(steps).is_empty() { continue }
    columns = road.cells(clash.place(bookings, steps))
    for column in columns.first..=columns.last { row[column] = clashing }
  }

  var text = ""
  for cell in row { text.push(cell) }
  text
}

// Returns the meter marks, and the rule below them that has a tick where each one begins.
fn ruler(road: Axis) -> (Text, Text) {
  var labels = "", rule = ""
  for column in 0..road.size {
    meter = road.start_of(column)
    is_round = meter % (road.scale * columns_per_label) == 0
    if column == 0 or (is_round and labels.size < column) {
      labels = "{labels.pad_end(column)}{meter}"
      rule.push('|')
    } else {
      rule.push('-')
    }
  }

  (labels, rule)
}

// Returns none if there are no jobs to draw.
pub fn draw(bookings: [Booking], found: [Clash], width: Cells, height: Cells) -> Text? {
  (minutes, meters) = try extents(bookings)
  time = Axis.fitting(minutes, height)
  road = Axis.fitting(meters, width)
  margin = max("{time.start_of(time.size)}".size, "min".size)
  (labels, rule) = ruler(road)

  var text = "{" ".repeat(margin)}  {labels} m\n{"min".pad_start(margin)} .{rule}.\n"
  for row in 0..time.size {
    minute = time.start_of(row)
    steps = Span {
      first: minute * steps_per_minute,
      last: time.start_of(row + 1) * steps_per_minute - 1,
    }

    text += "{minute.text().pad_start(margin)} |{draw_row(bookings, found, road, steps)}|\n"
  }

  text += "{time.start_of(time.size).text().pad_start(margin)} '{"-".repeat(road.size)}'\n"
  text += "A column is {road.scale} m and a row is {time.scale} min.\n"
  text
    + "{Char(clashing)} is a clash. {Char(crowded)} is crews that share a cell, but don't clash there.\n"
}
