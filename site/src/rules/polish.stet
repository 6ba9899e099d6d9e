// Tukey's median polish, for a table with holes in it. Each cell is explained as its column's
// level, plus its row's effect, plus what's left over. An empty cell takes no part in any median.
import ./grid { Grid }
import ./points { median, parts_per_point }

// A polish usually settles in a few sweeps, but it isn't bound to.
const max_sweeps = 50
const settled_within = parts_per_point / 2000

// The middle row's effect is zero. A row or a column that has no cells gets none.
pub data Fit { effects: List<Int?>, levels: List<Int?> }

// The rows that have cells must all be linked, as those of `linking.main_group` are.
pub fn polish(grid: Grid) -> Fit {
  columns = List.filled_by(grid.width, column => grid.column(column))
  var levels = starting_levels(grid, columns)
  var effects = sweep(grid.rows, levels)
  for _ in 0..max_sweeps {
    levels = sweep(columns, effects)
    earlier = replace(edit effects, sweep(grid.rows, levels))
    if differences(effects, earlier).all(change => change.abs() <= settled_within) { break }
  }

  middle = median(present(effects)) else 0
  Fit { effects: shifted(effects, -middle), levels: shifted(levels, middle) }
}

// The typical value of each row or column, once the effects that cross it have been removed.
fn sweep(lines: [List<Int?>], crossing: [Int?]) -> List<Int?> {
  lines.map(line => median(differences(line, crossing)))
}

// The textbook starts each column at its median. For a column that has only the best rows, that
// mistakes good rows for a high level, and the sweeps may never undo it. So a column starts from
// the rows that it shares with those before it, which in a full table comes to the same thing.
fn starting_levels(grid: Grid, columns: [List<Int?>]) -> List<Int?> {
  var levels: List<Int?> = List.filled(grid.width, none)
  fullest = columns.find_max_by(cells => present(cells).size) else return levels
  levels[fullest] = median(present(columns[fullest]))
  var effects = sweep(grid.rows, levels)

  while best_linked(columns, levels, effects) is some(next) {
    level = level_beside(columns[next], effects) else panic("the column shares a row")
    levels[next] = level
    for row, cell in columns[next] {
      if effects[row] is none and cell is some(value) { effects[row] = value - level }
    }
  }

  levels
}

// Of the columns that have no level yet, the one with the most rows whose effects are known.
fn best_linked(columns: [List<Int?>], levels: [Int?], effects: [Int?]) -> Int? {
  shared = List.filled_by(columns.size, column => if levels[column] is none {
    differences(columns[column], effects).size
  } else {
    0
  })

  best = try shared.find_max_by(count => count)
  if shared[best] > 0 { best } else { none }
}

fn level_beside(cells: [Int?], effects: [Int?]) -> Int? {
  both = pairs(cells, effects)
  (try median(both.map(pair => pair.0))) - (try median(both.map(pair => pair.1)))
}

fn pairs(a: [Int?], b: [Int?]) -> List<(Int, Int)> {
  var both = List<(Int, Int)>()
  for at in 0..a.size {
    if a[at] is some(x) and b[at] is some(y) { both.push((x, y)) }
  }

  both
}

fn differences(a: [Int?], b: [Int?]) -> List<Int> { pairs(a, b).map(((x, y)) => x - y) }

fn shifted(values: [Int?], amount: Int) -> List<Int?> {
  values.map(value => value.map(it => it + amount))
}

pub fn present(values: [Int?]) -> List<Int> { values.filter_map(value => value) }
