part of linking

// An island that's a majority has all of a linked majority, and a smaller one has none of it.
proof fn only_a_majority_holds_one(
  grid: Grid,
  is_candidate: [Bool],
  island: List<Bool>,
  main: [Bool],
) {
  require is_island(grid, is_candidate, island) and is_within(island, is_candidate)
  require is_linked(grid, is_candidate, main) and is_majority(main, is_candidate)
  claim every row in 0..main.size {
    if main[row] { island[row] == is_majority(island, is_candidate) }
  }

  if any row in 0..main.size { main[row] and island[row] } {
    a_part_is_no_larger(main, island)
  } else {
    parts_add_up(main, island, is_candidate)
  }
}

proof fn a_part_is_no_larger(part: [Bool], whole: [Bool]) {
  require is_within(part, whole)
  claim part.count(it => it) <= whole.count(it => it)
}

proof fn parts_add_up(a: [Bool], b: [Bool], whole: [Bool]) {
  require is_within(a, whole) and is_within(b, whole)
  require every row in 0..whole.size { not (a[row] and b[row]) }
  claim a.count(it => it) + b.count(it => it) <= whole.count(it => it)
}

// Otherwise it would be an island by itself.
pub proof fn a_member_meets_another(grid: Grid, is_candidate: [Bool], group: [Bool], member: Int) {
  require is_island(grid, is_candidate, group) and is_linked(grid, is_candidate, group)
  require is_majority(group, is_candidate) and 0 <= member < group.size and group[member]
  claim any other in 0..group.size {
    other != member and group[other] and grid.meet(member, other)
  }

  alone = range_list(0, group.size).map(row => row == member)
  prove any other in 0..group.size { other != member and group[other] }
  prove not is_island(grid, is_candidate, alone)
}
