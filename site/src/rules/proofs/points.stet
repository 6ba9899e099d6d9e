part of points

// If each value rises by at least some amount, so does the median.
pub proof fn the_middle_rises(low: [Int], high: [Int], rise: Int) {
  require low.size == high.size and low.size > 0
  require every at in 0..low.size { low[at] + rise <= high[at] }
  claim middle_of(low) + rise <= middle_of(high)
  claim twice_middle_of(low) + 2 * rise <= twice_middle_of(high)

  each_place_rises(low, high, rise, (low.size - 1) / 2)
  each_place_rises(low, high, rise, low.size / 2)
}

pub proof fn the_middle_shifts(values: [Int], moved: [Int], shift: Int) {
  require values.size == moved.size and values.size > 0
  require every at in 0..values.size { moved[at] == values[at] + shift }
  claim middle_of(moved) == middle_of(values) + shift

  the_middle_rises(values, moved, shift)
  the_middle_rises(moved, values, -shift)
}

proof fn each_place_rises(low: [Int], high: [Int], rise: Int, place: Int) {
  require low.size == high.size and 0 <= place < low.size
  require every at in 0..low.size { low[at] + rise <= high[at] }
  claim nth_lowest(low, place) + rise <= nth_lowest(high, place)

  // More than `place` of the high values are within the limit, so as many of the low ones are too.
  limit = nth_lowest(high, place)
  prove high.count(it => it <= limit) <= low.count(it => it <= limit - rise) by {
    prove every n in 0..=low.size {
      high[..n].count(it => it <= limit) <= low[..n].count(it => it <= limit - rise)
    }
  }

  a_place_is_a_count(high, place, limit)
  a_place_is_a_count(low, place, limit - rise)
}

proof fn a_place_is_a_count(values: [Int], place: Int, limit: Int) {
  require 0 <= place < values.size
  claim (nth_lowest(values, place) <= limit) == (values.count(it => it <= limit) > place)

  others = values[..values.size - 1]
  if place > 0 { a_place_is_a_count(others, place - 1, limit) }
  if place < others.size { a_place_is_a_count(others, place, limit) }
}

proof fn sorting_agrees(values: [Int], place: Int) {
  require 0 <= place < values.size
  claim values.sorted()[place] == nth_lowest(values, place)

  lesser = min(values.sorted()[place], nth_lowest(values, place))
  a_place_is_a_count(values, place, lesser)
  a_sorted_place_is_a_count(values, place, lesser)
}

proof fn a_sorted_place_is_a_count(values: [Int], place: Int, limit: Int) {
  require 0 <= place < values.size
  claim (values.sorted()[place] <= limit) == (values.count(it => it <= limit) > place)

  sorted = values.sorted()
  if sorted[place] <= limit {
    prove every n in 0..=sorted.size { sorted[..n].count(it => it <= limit) >= min(n, place + 1) }
  } else {
    prove every n in 0..=sorted.size { sorted[..n].count(it => it <= limit) <= min(n, place) }
  }
}
