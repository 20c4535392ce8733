// Unbroken runs of whole numbers, such as delays, steps of time or whole meters.

// The whole numbers from `first` to `last`. It's empty if `last` is below `first`.
pub data Span { first: Int, last: Int }

pub fn Span.has(self, n: Int) -> Bool { @first <= n <= @last }
pub fn Span.is_empty(self) -> Bool { @last < @first }
pub fn Span.plus(self, n: Int) -> Span { Span { first: @first + n, last: @last + n } }
pub fn Span.negated(self) -> Span { Span { first: -@last, last: -@first } }

pub fn Span.intersection(self, other: Span) -> Span {
  Span { first: max(@first, other.first), last: min(@last, other.last) }
}

// The smallest span that holds both. Neither may be empty.
pub fn Span.hull(self, other: Span) -> Span {
  Span { first: min(@first, other.first), last: max(@last, other.last) }
}

// Keeps the numbers n for which `base + slope * n` is positive.
pub fn Span.where_positive(self, base: i128, slope: i128) -> Span {
  claim every n: Int { result.has(n) == (@has(n) and base + slope * n > 0) }

  if @is_empty() { return self }
  match (base + slope * @first > 0, base + slope * @last > 0) {
    (true, true) => self
    (false, true) => Span { first: Int((-base).floor_div(slope) + 1), last: @last }
    (true, false) => Span { first: @first, last: Int((base - 1).floor_div(-slope)) }
    (false, false) => Span { first: 1, last: 0 }
  }
}

pub spec fn covers(spans: [Span], n: Int) -> Bool {
  any span in spans { span.first <= n <= span.last }
}

// No span is empty, and they're in order, with at least one number between each and the next.
pub spec fn are_apart(spans: [Span]) -> Bool {
  (every span in spans { span.first <= span.last }) and every j in 0..spans.size {
    every i in 0..j { spans[i].last + 1 < spans[j].first }
  }
}

// Adds a span that comes after all those in a list, joining it to the last one if no number lies
// between them.
pub fn add(edit spans: List<Span>, span: Span) {
  proved require are_apart(spans)
  proved require span.is_empty() or every had in spans { had.last < span.first }
  claim every n: Int { covers(spans, n) == (covers(old spans, n) or span.has(n)) }
  claim are_apart(spans)

  if span.is_empty() { return }
  if edit spans.last() is some(previous) and previous.last + 1 == span.first {
    previous.last = span.last
  } else {
    spans.push(span)
  }
}
