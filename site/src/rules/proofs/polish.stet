part of polish

// What's taken from the crossing figures is added to every gap, and so to their median.
proof fn centering_keeps_medians(
  lines: [List<Int?>],
  figures: [Int?],
  crossing: [Int?],
  new_figures: [Int?],
  new_crossing: [Int?],
  amount: Int,
) {
  require is_shifted(figures, new_figures, amount) and is_shifted(crossing, new_crossing, -amount)
  claim every within: Int {
    if are_near_medians(figures, lines, crossing, within) {
      are_near_medians(new_figures, lines, new_crossing, within)
    }
  }

  prove every line in lines {
    if not gaps(line, crossing).is_empty() {
      not gaps(line, new_crossing).is_empty()
        and middle_of(gaps(line, new_crossing)) == middle_of(gaps(line, crossing)) + amount
    }
  } by {
    gaps_rise(line, crossing, line, new_crossing, amount)
    gaps_rise(line, new_crossing, line, crossing, -amount)
  }
}

spec fn each_rises(low: [Int], high: [Int], rise: Int) -> Bool {
  low.size == high.size and every at in 0..low.size { low[at] + rise <= high[at] }
}

proof fn gaps_rise(
  low: [Int?],
  low_crossing: [Int?],
  high: [Int?],
  high_crossing: [Int?],
  rise: Int,
) {
  require low.size == high.size
  require every at in 0..low.size {
    each_rises(gap_at(low, low_crossing, at), gap_at(high, high_crossing, at), rise)
  }

  spec (before, after) = (gaps(low, low_crossing), gaps(high, high_crossing))
  claim before.size == after.size
    and (before.is_empty() or middle_of(before) + rise <= middle_of(after))
  claim before.is_empty() or twice_middle_of(before) + 2 * rise <= twice_middle_of(after)

  prove every n in 0..=low.size {
    each_rises(
      range_list(0, n).flat_map(at => gap_at(low, low_crossing, at)),
      range_list(0, n).flat_map(at => gap_at(high, high_crossing, at)),
      rise,
    )
  }

  if not before.is_empty() { points.the_middle_rises(before, after, rise) }
}

proof fn present_values_shift(values: [Int?], moved: [Int?], amount: Int) {
  require is_shifted(values, moved, amount)

  spec (before, after) = (values.filter_map(it => it), moved.filter_map(it => it))
  claim middle_of(after) == if before.is_empty() { 0 } else { middle_of(before) + amount }

  prove every n in 0..=values.size {
    moved[..n].filter_map(it => it) == values[..n].filter_map(it => it).map(it => it + amount)
  }

  if not before.is_empty() { points.the_middle_shifts(before, after, amount) }
}

proof fn a_sweep_keeps_the_holes(
  grid: Grid,
  columns: [List<Int?>],
  effects: [Int?],
  levels: [Int?],
  new_effects: [Int?],
  new_levels: [Int?],
) {
  require are_columns(grid, columns)
  require makes_nothing_up(grid, effects, levels) and follows_every_link(grid, effects, levels)
  require new_levels.size == levels.size and new_effects.size == effects.size
  require every at, column in columns { (new_levels[at] is not none) == overlap(column, effects) }
  require every at, row in grid.rows { (new_effects[at] is not none) == overlap(row, new_levels) }
  claim have_same_holes(effects, new_effects)
  claim makes_nothing_up(grid, new_effects, new_levels)
    and follows_every_link(grid, new_effects, new_levels)
}

spec fn have_same_holes(a: [Int?], b: [Int?]) -> Bool {
  a.size == b.size and every at in 0..a.size { (a[at] is none) == (b[at] is none) }
}

proof fn only_the_holes_matter(
  grid: Grid,
  effects: [Int?],
  levels: [Int?],
  new_effects: [Int?],
  new_levels: [Int?],
) {
  require makes_nothing_up(grid, effects, levels) and follows_every_link(grid, effects, levels)
  require have_same_holes(effects, new_effects) and have_same_holes(levels, new_levels)
  claim makes_nothing_up(grid, new_effects, new_levels)
    and follows_every_link(grid, new_effects, new_levels)
}

// A median of gaps moves no further than the figures that cross it.
proof fn small_changes_stay_small(
  lines: [List<Int?>],
  figures: [Int?],
  crossing: [Int?],
  new_crossing: [Int?],
) {
  require are_medians(figures, lines, crossing) and have_same_holes(crossing, new_crossing)
  require every change in gaps(new_crossing, crossing) { change.abs() <= 6 }
  claim are_near_medians(figures, lines, new_crossing, 6)

  prove every at in 0..crossing.size {
    if crossing[at] is some(was) and new_crossing[at] is some(now) { (now - was).abs() <= 6 }
  }

  prove every line in lines {
    gaps(line, crossing).size == gaps(line, new_crossing).size
      and (middle_of(gaps(line, new_crossing)) - middle_of(gaps(line, crossing))).abs() <= 6
  } by {
    gaps_rise(line, crossing, line, new_crossing, -6)
    gaps_rise(line, new_crossing, line, crossing, -6)
  }
}

// Against the same figures, a line that's nowhere lower has a median gap that's no lower.
pub proof fn a_higher_line_has_higher_gaps(low: [Int?], high: [Int?], crossing: [Int?]) {
  require low.size == crossing.size and high.size == crossing.size
  claim if every at in 0..crossing.size { crossing[at] is none or is_no_lower(high[at], low[at]) } {
    gaps(low, crossing).size == gaps(high, crossing).size
      and middle_of(gaps(low, crossing)) <= middle_of(gaps(high, crossing))
      and twice_middle_of(gaps(low, crossing)) <= twice_middle_of(gaps(high, crossing))
  } by {
    gaps_rise(low, crossing, high, crossing, 0)
  }
}
