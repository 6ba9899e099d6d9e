// Tukey's median polish, for a table with holes in it. Each cell is explained as its column's
// level, plus its row's effect, plus what's left over. An empty cell takes no part in any median.
import ./grid { Grid }
import ./points { median, middle_of, parts_per_point, twice_middle_of }

part proofs/polish

// A polish usually settles in a few sweeps, but it isn't bound to.
const max_sweeps = 50
const settled_within = parts_per_point / 2000

// The middle row's effect is zero. A row or a column that has no cells gets none.
pub data Fit { effects: List<Int?>, levels: List<Int?> }

// The rows that have cells must all be linked, as those of `linking.main_group` are.
pub fn polish(grid: Grid) -> Fit {
  claim result.effects.size == grid.height() and result.levels.size == grid.width
  claim makes_nothing_up(grid, result.effects, result.levels)
  claim follows_every_link(grid, result.effects, result.levels)

  // Each row's effect is the median of how far its cells are above their columns' levels.
  claim are_medians(result.effects, grid.rows, result.levels)
  claim middle_of(result.effects.filter_map(it => it)) == 0

  // It only stops short of 50 sweeps each way once the levels are medians too, to 0.0005 of a
  // point.
  claim sweep.calls.size > 100
    or are_near_medians(result.levels, columns_of(grid), result.effects, 6)

  columns = List.filled_by(grid.width, column => grid.column(column))
  prove columns == columns_of(grid)
  var levels = starting_levels(grid, columns)
  var effects = sweep(grid.rows, levels)
  for pass in 0..max_sweeps {
    invariant sweep.calls.size > 2 * pass
    invariant makes_nothing_up(grid, effects, levels) and follows_every_link(grid, effects, levels)
    invariant are_medians(effects, grid.rows, levels)

    spec earlier_levels = levels
    levels = sweep(columns, effects)
    earlier = replace(edit effects, sweep(grid.rows, levels))
    proof a_sweep_keeps_the_holes(grid, columns, earlier, earlier_levels, effects, levels)
    if differences(effects, earlier).all(change => change.abs() <= settled_within) {
      proof small_changes_stay_small(columns, levels, earlier, effects)
      break
    }
  }

  middle = median(present(effects)) else 0
  fit = Fit { effects: shifted(effects, -middle), levels: shifted(levels, middle) }
  proof only_the_holes_matter(grid, effects, levels, fit.effects, fit.levels)
  proof centering_keeps_medians(grid.rows, effects, levels, fit.effects, fit.levels, -middle)
  proof centering_keeps_medians(columns, levels, effects, fit.levels, fit.effects, middle)
  proof present_values_shift(effects, fit.effects, -middle)
  fit
}

// Only a row or a column that has a cell gets a figure.
pub spec fn makes_nothing_up(grid: Grid, effects: [Int?], levels: [Int?]) -> Bool {
  (every row, effect in effects {
    if effect is not none {
      any column in 0..grid.width { grid.has_cell(row, column) }
    }
  })
    and every column, level in levels {
      if level is not none {
        any row in 0..grid.height() { grid.has_cell(row, column) }
      }
    }
}

// A cell's row has a figure just when its column has, and if there's any cell then some column has
// one. So if the rows are linked, every row and column that has a cell has a figure.
pub spec fn follows_every_link(grid: Grid, effects: [Int?], levels: [Int?]) -> Bool {
  effects.size == grid.height() and levels.size == grid.width and every row in 0..grid.height() {
    every column in 0..grid.width {
      if grid.has_cell(row, column) {
        (effects[row] is none) == (levels[column] is none) and levels.any(it => it is not none)
      }
    }
  }
}

// How far each cell of a row or a column is above the figure that crosses it. A hole has no gap.
pub spec fn gaps(line: [Int?], crossing: [Int?]) -> [Int] {
  range_list(0, line.size).flat_map(at => gap_at(line, crossing, at))
}

spec fn gap_at(line: [Int?], crossing: [Int?], at: Int) -> [Int] {
  match (line.get(at), crossing.get(at)) {
    (some(some(cell)), some(some(figure))) => [cell - figure]
    else => []
  }
}

pub spec fn are_medians(figures: [Int?], lines: [List<Int?>], crossing: [Int?]) -> Bool {
  are_near_medians(figures, lines, crossing, 0)
}

spec fn are_near_medians(
  figures: [Int?],
  lines: [List<Int?>],
  crossing: [Int?],
  within: Int,
) -> Bool {
  figures.size == lines.size and every at, line in lines {
    if figures[at] is some(figure) {
      not gaps(line, crossing).is_empty()
        and (figure - middle_of(gaps(line, crossing))).abs() <= within
    }
  }
}

spec fn is_shifted(values: [Int?], moved: [Int?], amount: Int) -> Bool {
  moved.size == values.size and every at, value in values {
    if value is some(was) {
      moved[at] is some(now) and now == was + amount
    } else {
      moved[at] is none
    }
  }
}

// Whether both cells are empty, or both are filled and the first is at least the second.
pub spec fn is_no_lower(high: Int?, low: Int?) -> Bool {
  if low is some(least) { high is some(value) and value >= least } else { high is none }
}

spec fn overlap(a: [Int?], b: [Int?]) -> Bool {
  any at in 0..min(a.size, b.size) { a[at] is not none and b[at] is not none }
}

spec fn columns_of(grid: Grid) -> [List<Int?>] {
  range_list(0, grid.width).map(column => grid.rows.map(row => row[column]))
}

spec fn are_columns(grid: Grid, columns: [List<Int?>]) -> Bool {
  columns.size == grid.width and every column in 0..grid.width {
    columns[column].size == grid.height()
      and every row in 0..grid.height() { columns[column][row] == grid.rows[row][column] }
  }
}

// The typical value of each row or column, once the effects that cross it have been removed.
fn sweep(lines: [List<Int?>], crossing: [Int?]) -> List<Int?> {
  claim are_medians(result, lines, crossing)
  claim every at, line in lines { (result[at] is not none) == overlap(line, crossing) }

  lines.map(line => median(differences(line, crossing)))
}

// The textbook starts each column at its median. For a column that has only the best rows, that
// mistakes good rows for a high level, and the sweeps may never undo it. So a column starts from
// the rows that it shares with those before it, which in a full table comes to the same thing.
// The rows' effects are taken afresh from all of those, so that no one column decides them.
fn starting_levels(grid: Grid, columns: [List<Int?>]) -> List<Int?> {
  proved require are_columns(grid, columns)
  claim result.size == grid.width and makes_nothing_up(grid, [], result)
  claim every row in 0..grid.height() {
    every a in 0..grid.width {
      every b in 0..grid.width {
        if grid.has_cell(row, a) and grid.has_cell(row, b) {
          (result[a] is none) == (result[b] is none) and result.any(it => it is not none)
        }
      }
    }
  }

  var levels: List<Int?> = List.filled(grid.width, none)

  // A tie goes by which cells are filled, so that the order of the columns doesn't matter.
  fullest = columns.find_max_by(cells => (present(cells).size, cells.map(it => it is none)))
    else return levels
  levels[fullest] = median(present(columns[fullest]))

  loop {
    invariant levels.size == grid.width and makes_nothing_up(grid, [], levels)
    invariant every row in 0..grid.height() {
      every column in 0..grid.width {
        if grid.has_cell(row, column) { levels[fullest] is not none }
      }
    }

    effects = sweep(grid.rows, levels)
    is_next = best_linked(columns, levels, effects)
    if not is_next.has(true) { return levels }
    levels = List.filled_by(grid.width, column => if is_next[column] {
      level_beside(columns[column], effects) else panic("the column shares a row")
    } else {
      levels[column]
    })
  }
}

// Of the columns that have no level yet, those with the most rows whose effects are known.
fn best_linked(columns: [List<Int?>], levels: [Int?], effects: [Int?]) -> List<Bool> {
  proved require levels.size == columns.size
  claim result.size == columns.size and every column, cells in columns {
    if result[column] { overlap(cells, effects) }
  }

  claim result.has(true)
    or every column, cells in columns { levels[column] is not none or not overlap(cells, effects) }

  shared = List.filled_by(columns.size, column => if levels[column] is none {
    differences(columns[column], effects).size
  } else {
    0
  })

  most = shared.max() else 0
  shared.map(count => count > 0 and count == most)
}

fn level_beside(cells: [Int?], effects: [Int?]) -> Int? {
  both = pairs(cells, effects)
  (try median(both.map(pair => pair.0))) - (try median(both.map(pair => pair.1)))
}

fn pairs(a: [Int?], b: [Int?]) -> List<(Int, Int)> {
  claim result.is_empty() != overlap(a, b)
  claim result.map(it => it.0 - it.1) == gaps(a, b)

  var both = List<(Int, Int)>()
  for at in 0..a.size {
    if a[at] is some(x) and b[at] is some(y) { both.push((x, y)) }
  }

  both
}

pub fn differences(a: [Int?], b: [Int?]) -> List<Int> {
  claim result == gaps(a, b)

  pairs(a, b).map(((x, y)) => x - y)
}

fn shifted(values: [Int?], amount: Int) -> List<Int?> {
  claim is_shifted(values, result, amount)

  values.map(value => value.map(it => it + amount))
}

pub fn present(values: [Int?]) -> List<Int> { values.filter_map(value => value) }
