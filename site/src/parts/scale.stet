// Where a chart puts things, in percent of its width or height.
import ../rules/points { Points }

// The vertical axis, which runs between two whole numbers of points.
pub data Scale { low: Int, high: Int } where low < high

pub fn Scale.around(values: [Points]) -> Scale {
  low = (values.min() else 0).units.floor_div(10)
  high = (values.max() else 0).units.ceil_div(10)
  if low < high { Scale { low, high } } else { Scale { low: low - 1, high: high + 1 } }
}

pub fn Scale.from_top(self, value: Points) -> F64 {
  100.0 - percent(value.units, @low * 10, @high * 10)
}

// If there's only one place to be, it's the middle.
pub fn percent(at: Int, first: Int, last: Int) -> F64 {
  if first == last { 50.0 } else { F64((at - first) * 1000 / (last - first)) / 10.0 }
}

expect Scale.around([-1.2, 0.4]) == Scale { low: -2, high: 1 }
expect Scale.around([5.0]) == Scale { low: 4, high: 6 }
expect Scale { low: -1, high: 3 }.from_top(2.0) == 25.0
