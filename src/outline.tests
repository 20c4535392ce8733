import ./booking { Booking }
import ./model { SmallJob, specks_per_meter, ticks_per_minute }

test "a second pass changes when a crew leaves, on just the road that it goes back over" {
  roller = model.job("roller", 1, 20, [(0, 0), (30, 600), (40, 600), (70, 300)])
  departures = Outline.of(roller, :departure)
  expect departures.meters() == Span { first: 0, last: 619 }
  expect departures.edge_from(0)
    == Edge { meters: Span { first: 0, last: 299 }, base: 0, slope: 30, scale: 600 }
  expect departures.edge_from(300)
    == Edge { meters: Span { first: 300, last: 319 }, base: 70, slope: 0, scale: 1 }
  expect departures.edge_from(320).meters == Span { first: 320, last: 619 }
  expect Outline.of(roller, :arrival).edge_from(20).meters == Span { first: 20, last: 619 }
}

test "an outline has the model's times, on just the road that the crew is on" (
  small: SmallJob,
  side: Side,
) {
  job = model.jobs([small])[0]
  outline = Outline.of(job, side)
  booking = Booking { job, delay: 0 }
  for meter in -1..18 {
    is_visited = model.visit(booking, meter * specks_per_meter + 1) is not none
    expect outline.meters().has(meter) == is_visited
    if not is_visited { continue }

    edge = outline.edge_from(meter)
    expect edge.meters.first == meter <= edge.meters.last
    for later in meter..=edge.meters.last {
      for point in [later * specks_per_meter + 1, (later + 1) * specks_per_meter - 1] {
        (arrives, leaves) = model.visit(booking, point) else panic("the crew is on its edge")
        expect (edge.base * specks_per_meter + edge.slope * point)
            * (ticks_per_minute / specks_per_meter)
          == edge.scale * if side is :arrival { arrives } else { leaves }
      }
    }
  }
}
