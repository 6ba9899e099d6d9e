// Arithmetic on scores. It's done in whole numbers, so that equal grasses come out exactly equal.

part proofs/points

// A figure to show, in points on the rater's scale.
pub type Points = Decimal(1)

// Sums are worked in parts of a point. This many make the mean of up to six scores exact.
pub const parts_per_point = 12_000

// Rounds to the nearest tenth, with halves going away from zero.
pub spec fn tenths_in(parts: Int) -> Int {
  if parts < 0 { -((600 - parts) / 1200) } else { (parts + 600) / 1200 }
}

pub fn from_parts(parts: Int) -> Points {
  claim result.units == tenths_in(parts)

  tenths = (parts.abs() * 10 + parts_per_point / 2) / parts_per_point
  Points.units(if parts < 0 { -tenths } else { tenths })
}

pub fn signed(points: Points) -> Text {
  if points > 0 { "+{points}" } else if points < 0 { "−{-points}" } else { "0.0" }
}

// With an even number of values, it's halfway between the middle two, rounded down.
pub spec fn middle_of(values: [Int]) -> Int {
  opaque

  if values.is_empty() { return 0 }
  half = values.size / 2
  if values.size % 2 == 1 { return nth_lowest(values, half) }
  (nth_lowest(values, half - 1) + nth_lowest(values, half)).floor_div(2)
}

// Twice the median, which unlike the median itself never has to be rounded.
pub spec fn twice_middle_of(values: [Int]) -> Int {
  opaque

  if values.is_empty() { return 0 }
  nth_lowest(values, (values.size - 1) / 2) + nth_lowest(values, values.size / 2)
}

// This is `values.sorted()[place]`, which a claim can't call on numbers that it has worked out. The
// last value takes the place if it falls between the two that the others would put beside it.
spec fn nth_lowest(values: [Int], place: Int) -> Int {
  require 0 <= place < values.size

  others = values[..values.size - 1]
  var found = values[others.size]
  if place > 0 { found = max(found, nth_lowest(others, place - 1)) }
  if place < others.size { found = min(found, nth_lowest(others, place)) }
  found
}

pub fn median(values: [Int]) -> Int? {
  claim if result is some(middle) { middle == middle_of(values) }
  claim (result is none) == values.is_empty()
  claim if result is some(middle) {
    spec in_order = values.sorted()
    in_order[(values.size - 1) / 2] <= middle <= in_order[values.size / 2]
  }

  (try twice_median(values)).floor_div(2)
}

pub fn twice_median(values: [Int]) -> Int? {
  claim (result is none) == values.is_empty()
  claim if result is some(twice) {
    spec in_order = values.sorted()
    twice == twice_middle_of(values)
      and twice == in_order[(values.size - 1) / 2] + in_order[values.size / 2]
  }

  if values.is_empty() { return none }

  // Sorting finds the lower of the two middle values.
  proof sorting_agrees(values, (values.size - 1) / 2)

  // It finds the upper one too.
  proof sorting_agrees(values, values.size / 2)
  sorted = values.sorted()
  sorted[(values.size - 1) / 2] + sorted[values.size / 2]
}

expect median([9, 1, 4]) == 4
expect median([10, 90, 20, 0]) == 15

expect [599, 600, -600, -599].map(parts => signed(from_parts(parts)))
  == ["0.0", "+0.1", "−0.1", "0.0"]
