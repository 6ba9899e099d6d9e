// A two-way table in which any cell may be empty.

pub type Grid { pub readonly rows: List<List<Int?>>, pub readonly width: Size }
  claim every row in @rows { row.size == @width }

pub fn Grid.of(height: Size, width: Size, cell: pure fn(Int, Int) -> Int?) -> Grid {
  claim result.height() == height and result.width == width
  claim every row in 0..height {
    every column in 0..width { result.rows[row][column] == cell(row, column) }
  }

  Grid {
    rows: List.filled_by(height, row => List.filled_by(width, column => cell(row, column))),
    width,
  }
}

pub fn Grid.height(self) -> Size { @rows.size }

pub spec fn Grid.has_cell(self, row: Int, column: Int) -> Bool {
  0 <= row < @height() and 0 <= column < @width and @rows[row][column] is not none
}

pub fn Grid.column(self, column: Int) -> List<Int?> { @rows.map(row => row[column]) }

// Whether a column compares one row with another, which takes at least two cells.
pub fn Grid.compares(self, column: Int) -> Bool {
  require 0 <= column < @width
  claim never panics
  claim result == any a in 0..@height() {
    any b in 0..a { @has_cell(a, column) and @has_cell(b, column) }
  }

  @rows.count(row => row[column] is not none) >= 2
}

// Whether some column has a cell in both of these rows.
pub fn Grid.meet(self, a: Int, b: Int) -> Bool {
  proved require 0 <= a < @height() and 0 <= b < @height()
  claim result == any column in 0..@width {
    @rows[a][column] is not none and @rows[b][column] is not none
  }

  for column in 0..@width {
    if @rows[a][column] is not none and @rows[b][column] is not none { return true }
  }

  false
}

pub spec fn is_among(whole: Grid, is_chosen: [Bool], part: Grid) -> Bool {
  part.height() == whole.height() and part.width == whole.width and every row in 0..whole.height() {
    every column in 0..whole.width {
      spec is_kept = is_chosen.get(row) == true and any other in 0..whole.height() {
        other != row and is_chosen.get(other) == true and whole.has_cell(other, column)
      }

      part.rows[row][column] == if is_kept { whole.rows[row][column] } else { none }
    }
  }
}

// The part of the grid in which the chosen rows are compared with each other. The rest is emptied.
pub fn Grid.among(self, is_chosen: [Bool]) -> Grid {
  claim is_among(self, is_chosen, result)

  kept = Grid.of(@height(), @width, (row, column) => if is_chosen[row] {
    @rows[row][column]
  } else {
    none
  })

  is_useful = List.filled_by(@width, column => kept.compares(column))
  Grid.of(@height(), @width, (row, column) => if is_useful[column] {
    kept.rows[row][column]
  } else {
    none
  })
}
