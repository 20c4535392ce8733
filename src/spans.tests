fn span(first: Int, last: Int) -> Span { Span { first, last } }

test "spans that touch are joined, others are kept apart, and an empty one adds nothing" {
  var list = List<Span>()
  for next in [span(2, 4), span(5, 6), span(7, 8), span(9, 0), span(10, 11)] {
    add(edit list, next)
  }

  expect list == [span(2, 8), span(10, 11)]
}
