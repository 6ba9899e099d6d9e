// Two rows can only be compared if a chain of shared columns leads from one to the other.
import ./grid { Grid }

part proofs/linking

// Whether a set of rows is an island: no column has a cell both in it and in a candidate outside
// it.
pub spec fn is_island(grid: Grid, is_candidate: [Bool], is_inside: [Bool]) -> Bool {
  is_candidate.size == grid.height()
    and is_inside.size == grid.height()
    and every a in 0..grid.height() {
      every b in 0..grid.height() {
        if is_inside[a] and is_candidate[a] and is_candidate[b] and grid.meet(a, b) { is_inside[b] }
      }
    }
}

// Whether these rows are all candidates, and can't be split between two islands.
pub spec fn is_linked(grid: Grid, is_candidate: [Bool], group: [Bool]) -> Bool {
  group.size == grid.height() and is_within(group, is_candidate) and every island: List<Bool> {
    if is_island(grid, is_candidate, island) {
      every a in 0..group.size {
        every b in 0..group.size {
          if group[a] and group[b] { island[a] == island[b] }
        }
      }
    }
  }
}

pub spec fn is_within(part: [Bool], whole: [Bool]) -> Bool {
  part.size == whole.size and every row in 0..part.size {
    if part[row] { whole[row] }
  }
}

// A row alone has nothing to be compared with, so it takes two.
pub spec fn is_majority(group: [Bool], is_candidate: [Bool]) -> Bool {
  group.count(it => it) >= 2 and group.count(it => it) * 2 > is_candidate.count(it => it)
}

// The candidates that are linked to each other, if they're more than half of all the candidates.
// With no such majority there's no "rest" to be linked to, and the group is empty.
pub fn main_group(grid: Grid, is_candidate: [Bool]) -> List<Bool> {
  proved require is_candidate.size == grid.height()
  claim is_island(grid, is_candidate, result)
  claim is_linked(grid, is_candidate, result)
  claim is_majority(result, is_candidate) or result.all(it => not it)

  // If there's a linked majority, it's found.
  claim every group: List<Bool> {
    if is_linked(grid, is_candidate, group) and is_majority(group, is_candidate) {
      is_within(group, result)
    }
  }

  // If one column has every row, then nobody is left out.
  claim if grid.height() >= 2 and is_candidate.all(it => it) and has_full_column(grid) {
    result.all(it => it)
  }

  needed = max(2, is_candidate.count(it => it) / 2 + 1)
  var is_untried = is_candidate.list()
  for start in 0..grid.height() {
    // With a full column, the first start is the last.
    invariant start == 0
      or not (grid.height() >= 2 and is_candidate.all(it => it) and has_full_column(grid))

    // No row of a linked majority has been passed over.
    invariant is_untried.size == grid.height() and every main: List<Bool> {
      if is_linked(grid, is_candidate, main) and is_majority(main, is_candidate) {
        every row in 0..main.size {
          if main[row] { row >= start and is_untried[row] }
        }
      }
    }

    if not is_untried[start] { continue }
    group = reached_from(grid, is_candidate, start)
    prove every main: List<Bool> {
      if is_linked(grid, is_candidate, main) and is_majority(main, is_candidate) {
        every row in 0..main.size {
          if main[row] { group[row] == is_majority(group, is_candidate) }
        }
      }
    } by {
      only_a_majority_holds_one(grid, is_candidate, group, main)
    }

    if group.count(it => it) >= needed { return group }

    // Any other row of this group would only lead to the same one.
    is_untried = List.filled_by(grid.height(), row => is_untried[row] and not group[row])
  }

  List.filled(grid.height(), false)
}

pub spec fn has_full_column(grid: Grid) -> Bool {
  any column in 0..grid.width {
    every row in grid.rows { row[column] is not none }
  }
}

fn reached_from(grid: Grid, is_candidate: [Bool], start: Size) -> List<Bool> {
  proved require is_candidate.size == grid.height()
    and start < grid.height()
    and is_candidate[start]
  claim is_island(grid, is_candidate, result) and result[start]
  claim is_forced(grid, is_candidate, start, result)

  var is_reached = List.filled(grid.height(), false)
  var is_explored = List.filled(grid.height(), false)
  is_reached[start] = true
  while unexplored(is_reached, is_explored) is some(from) {
    // Nothing has been reached without a link, and no link out of an explored row has been missed.
    invariant is_forced(grid, is_candidate, start, is_reached)
    invariant every a in 0..grid.height() {
      every b in 0..grid.height() {
        if is_explored[a] and is_candidate[b] and grid.meet(a, b) { is_reached[b] }
      }
    }

    is_reached = with_neighbors(grid, is_candidate, is_reached, from)
    is_explored[from] = true
  }

  is_reached
}

// Each of these rows is a candidate, and is on every island that `start` is on.
spec fn is_forced(grid: Grid, is_candidate: [Bool], start: Size, rows: [Bool]) -> Bool {
  rows.size == grid.height()
    and is_candidate.size == grid.height()
    and start < grid.height()
    and (every row in 0..rows.size {
      if rows[row] { is_candidate[row] }
    })
    and every island: List<Bool> {
      if is_island(grid, is_candidate, island) {
        every row in 0..rows.size {
          if rows[row] { island[row] == island[start] }
        }
      }
    }
}

fn with_neighbors(grid: Grid, is_candidate: [Bool], rows: [Bool], from: Int) -> List<Bool> {
  proved require 0 <= from < grid.height()

  List.filled_by(grid.height(), row => rows[row] or (is_candidate[row] and grid.meet(from, row)))
}

fn unexplored(is_reached: [Bool], is_explored: [Bool]) -> Int? {
  for row in 0..is_reached.size {
    if is_reached[row] and not is_explored[row] { return row }
  }

  none
}
