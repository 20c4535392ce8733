// Parts of the road or of the clock, given by the marks at their ends.

import ./spans { Span }

// All that lies between two marks, in meters or in minutes. A Span counts whole meters instead, so
// the meters 0 to 9 are the stretch from 0 to 10. A stretch may be a single point.
pub data Stretch { from: Int, to: Int } where from <= to

// Meter n is the road from mark n to mark n + 1. The span may not be empty.
pub fn Stretch.covering(meters: Span) -> Stretch {
  Stretch { from: meters.first, to: meters.last + 1 }
}

// The shortest stretch that holds both.
pub fn Stretch.hull(self, other: Stretch) -> Stretch {
  Stretch { from: min(@from, other.from), to: max(@to, other.to) }
}

// The part that both have in common, or if they don't meet, the part that lies between them.
pub fn Stretch.shared_or_between(self, other: Stretch) -> Stretch {
  if @to < other.from { return Stretch { from: @to, to: other.from } }
  if other.to < @from { return Stretch { from: other.to, to: @from } }
  Stretch { from: max(@from, other.from), to: min(@to, other.to) }
}
