import random
import ./points { Points, from_parts }

type Small = Int where -4 <= it <= 4

// Reads rows such as "7 . 5", where a dot is an empty cell.
fn grid_of(lines: [Str]) -> Grid {
  cells = lines.map(line => line.words().map(word => word.to_int()))
  Grid.of(
    cells.size,
    cells[0].size,
    (row, column) => cells[row][column].map(n => n * parts_per_point),
  )
}

fn shown(values: [Int?]) -> Text {
  values.map(value => value.map(parts => "{from_parts(parts)}") else ".").join(" ")
}

test "a full table is polished as it is by hand" {
  // The columns' medians are 5, 7 and 4. That leaves rows of 2 1 2, 0 0 0 and -2 -1 -3.
  fit = polish(grid_of(["7 8 6", "5 7 4", "3 6 1"]))
  expect shown(fit.effects) == "2.0 0.0 -2.0"
  expect shown(fit.levels) == "5.0 7.0 4.0"
}

test "a wild cell is swept out of its column's level" {
  // The last column's median is 4 at first, and the second sweep moves it to 5.
  fit = polish(grid_of(["7 7 1", "6 6 6", "5 5 5", "4 4 4", "3 3 3"]))
  expect shown(fit.effects) == "2.0 1.0 0.0 -1.0 -2.0"
  expect shown(fit.levels) == "5.0 5.0 5.0"
}

test "one shared row is enough to compare two columns" {
  // Only the third row shows that the second column is 2 higher, though its cells are lower.
  fit = polish(grid_of(["8 .", "7 .", "5 7", ". 5", ". 4"]))
  expect shown(fit.effects) == "3.0 2.0 0.0 -2.0 -3.0"
  expect shown(fit.levels) == "5.0 7.0"
}

test "an empty row or column gets nothing" {
  fit = polish(grid_of(["7 . 6", ". . .", "5 . 4"]))
  expect (shown(fit.effects), shown(fit.levels)) == ("1.0 . -1.0", "6.0 . 5.0")
  expect polish(Grid.of(2, 0, (_, _) => none)) == Fit { effects: [none, none], levels: [] }
}

// The cells on and beside the diagonal are always there, so that every row is linked.
fn is_filled(row: Int, column: Int, holes: u32) -> Bool {
  column - row is 0 | 1 or (holes >> (row * 5 + column)) & 1 == 1
}

test "exact effects are recovered, wherever the holes are" (
  effects: [Small; 5],
  levels: [Small; 5],
  holes: u32,
) {
  fit = polish(Grid.of(5, 5, (row, column) => if is_filled(row, column, holes) {
    (effects[row] + levels[column]) * parts_per_point
  } else {
    none
  }))

  middle = effects.sorted()[2]
  expect present(fit.effects) == effects.map(effect => (effect - middle) * parts_per_point)
  expect present(fit.levels) == levels.map(level => (level + middle) * parts_per_point)
}

test "raising a whole column changes no row's effect" (
  cells: [Small; 25],
  raises: [Small; 5],
  holes: u32,
) {
  plain = Grid.of(5, 5, (row, column) => if is_filled(row, column, holes) {
    cells[row * 5 + column] * parts_per_point
  } else {
    none
  })

  raised = Grid.of(
    5,
    5,
    (row, column) => plain.rows[row][column].map(cell => cell + raises[column] * parts_per_point),
  )
  expect polish(raised).effects == polish(plain).effects
}

test "the order of the columns changes no row's effect" (
  cells: [Small; 25],
  holes: u32,
  seed: Int,
) {
  plain = Grid.of(5, 5, (row, column) => if is_filled(row, column, holes) {
    cells[row * 5 + column] * parts_per_point
  } else {
    none
  })

  var rng = random.new(seed), order = [0, 1, 2, 3, 4]
  rng.shuffle(edit order)
  expect polish(Grid.of(5, 5, (row, column) => plain.rows[row][order[column]])).effects
    == polish(plain).effects
}

// Each half of the table has columns of its own, and three more link some rows of each. All are
// exact, but for one of those three.
test "two links that agree outvote a wild one, however many columns don't link" (
  effects: [Small; 7],
  wild: [Small; 7],
  seed: Int,
) {
  var rng = random.new(seed)
  split = 2 + rng.below(4)
  (first, last) = (rng.below(split), split + rng.below(7 - split))
  var spans: List<(Int, Int, Bool)> = [
    (first, last + 1, true),
    (first, last + 1, false),
    (first, last + 1, false),
  ]
  spans.append(List.filled(2 + rng.below(5), (0, split, false)))
  spans.append(List.filled(2 + rng.below(5), (split, 7, false)))
  rng.shuffle(edit spans)

  fit = polish(Grid.of(7, spans.size, (row, column) => {
    (from, to, is_wild) = spans[column]
    score: Int = if is_wild { wild[row] } else { effects[row] + column }
    if from <= row < to { score * parts_per_point } else { none }
  }))

  middle = effects.sorted()[3]
  expect present(fit.effects) == effects.map(effect => (effect - middle) * parts_per_point)
}

fn float_median(values: [F64]) -> F64 {
  var sorted = values.list()
  sorted.sort_with((a, b) => a < b)
  (sorted[(sorted.size - 1) / 2] + sorted[sorted.size / 2]) / 2.0
}

// The textbook's version, which subtracts medians from a full table of residuals.
fn textbook_effects(cells: [Small], height: Int, width: Int) -> List<F64> {
  var left = cells.map(cell => F64(cell)), effects = List.filled(height, 0.0)
  for _ in 0..50 {
    for column in 0..width {
      typical = float_median(List.filled_by(height, row => left[row * width + column]))
      for row in 0..height { left[row * width + column] -= typical }
    }

    for row in 0..height {
      typical = float_median(left[row * width..(row + 1) * width])
      for column in 0..width { left[row * width + column] -= typical }
      effects[row] += typical
    }
  }

  middle = float_median(effects)
  effects.map(effect => effect - middle)
}

test "a full table agrees with the textbook's method" (cells: [Small; 30]) {
  (height, width) = (each(4, 5, 6), each(4, 5))
  fit = polish(
    Grid.of(height, width, (row, column) => cells[row * width + column] * parts_per_point)
  )
  for row, expected in textbook_effects(cells, height, width) {
    expect (F64(present(fit.effects)[row]) / F64(parts_per_point) - expected).abs() < 0.01
  }
}
