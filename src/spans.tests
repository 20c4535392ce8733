fn span(first: Int, last: Int) -> Span { Span { first, last } }

test "spans that touch or overlap are joined, and others are kept apart" {
  var list = List<Span>()
  for next in [span(5, 6), span(7, 8), span(2, 5), span(9, 0), span(10, 11)] {
    add(edit list, next)
  }

  expect list == [span(2, 8), span(10, 11)]
}
