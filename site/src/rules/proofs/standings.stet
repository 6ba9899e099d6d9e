part of standings

// A grass that has enough beside some grasses has enough beside any that include those it met.
proof fn enough_carries_over(ratings: Ratings, from: [Bool], to: [Bool], grass: Int) {
  require from.size == ratings.cells.size and to.size == from.size and 0 <= grass < from.size
  require has_enough_beside(ratings, from, grass)
  require every walk in 0..ratings.walk_count {
    if is_beside(ratings, from, grass, walk) { is_beside(ratings, to, grass, walk) }
  }

  claim has_enough_beside(ratings, to, grass)

  prove every n in 0..=ratings.walk_count {
    spec fewer = range_list(0, n).filter(walk => is_beside(ratings, from, grass, walk))
    spec more = range_list(0, n).filter(walk => is_beside(ratings, to, grass, walk))
    fewer.size <= more.size
      and fewer.sum(walk => ratings.cells[grass][walk].size)
        <= more.sum(walk => ratings.cells[grass][walk].size)
  }
}

proof fn more_grasses_share_more(ratings: Ratings, group: [Bool], wider: [Bool]) {
  require all_have_enough(ratings, group) and is_within(group, wider)
  claim every grass in 0..group.size {
    if group[grass] { has_enough_beside(ratings, wider, grass) }
  } by {
    if group[grass] { enough_carries_over(ratings, group, wider, grass) }
  }
}

proof fn the_largest_has_enough(ratings: Ratings, largest: List<Bool>) {
  require all_have_enough(ratings, largest) and every group: List<Bool> {
    if all_have_enough(ratings, group) { is_within(group, largest) }
  }

  claim largest == with_enough_scores(ratings)
}

// Each candidate that a member shares a walk with is a member too.
proof fn an_island_has_enough(ratings: Ratings, means: Grid, is_candidate: [Bool], island: [Bool]) {
  require has_same_holes(ratings, means) and all_have_enough(ratings, is_candidate)
  require is_island(means, is_candidate, island) and is_within(island, is_candidate)
  claim all_have_enough(ratings, island)

  prove every grass in 0..island.size {
    if island[grass] { has_enough_beside(ratings, island, grass) }
  } by {
    if island[grass] { enough_carries_over(ratings, is_candidate, island, grass) }
  }
}

// The rules speak of scores, and the code works on their means. These say that it's all the same.

proof fn shared_walks_agree(ratings: Ratings, means: Grid, is_left: [Bool], shared: Grid) {
  require has_same_holes(ratings, means) and is_left.size == means.height()
  require grid.is_among(means, is_left, shared)
  claim every grass, row in ratings.cells {
    if is_left[grass] {
      range_list(0, row.size).filter(walk => is_beside(ratings, is_left, grass, walk))
        == range_list(0, row.size)
          .filter(walk => not row[walk].is_empty() and shared.rows[grass][walk] is not none)
    }
  } by {
    if is_left[grass] {
      prove every walk in 0..row.size {
        is_beside(ratings, is_left, grass, walk) == (shared.rows[grass][walk] is not none)
      }
    }
  }
}

proof fn links_agree(ratings: Ratings, means: Grid, is_candidate: [Bool]) {
  require has_same_holes(ratings, means) and is_candidate == with_enough_scores(ratings)
  claim every group: List<Bool> {
    is_linked_majority(ratings, group)
      == (is_linked(means, is_candidate, group) and is_majority(group, is_candidate))
  }

  prove every side: List<Bool> {
    if is_island(means, is_candidate, side) { no_link_crosses(ratings, side) }
  }
}

// The rows with effects are an island inside the group, and there is one. A group that's linked
// can't be split, so they're all of it.
proof fn the_group_gets_effects(
  means: Grid,
  is_candidate: [Bool],
  group: [Bool],
  compared: Grid,
  fit: polish.Fit,
) {
  require is_island(means, is_candidate, group) and is_linked(means, is_candidate, group)
  require is_majority(group, is_candidate) or group.all(it => not it)
  require grid.is_among(means, group, compared)
  require polish.makes_nothing_up(compared, fit.effects, fit.levels)
  require polish.follows_every_link(compared, fit.effects, fit.levels)
  claim every row in 0..group.size { (fit.effects[row] is not none) == group[row] }
  claim every row in 0..group.size {
    if group[row] { fit.levels.any(it => it is not none) }
  }

  has_effect = fit.effects.map(it => it is not none)
  prove is_within(has_effect, group)

  prove is_island(means, is_candidate, has_effect)
  if group.find_where(it => it) is some(member) {
    linking.a_member_meets_another(means, is_candidate, group, member)
    prove fit.levels.any(it => it is not none)
    prove any row in 0..group.size { has_effect[row] }
  }
}

// A walk only has a level if it compares ranked grasses, and then none of their cells is emptied.
proof fn effects_come_from_the_means(means: Grid, group: [Bool], compared: Grid, fit: polish.Fit) {
  require grid.is_among(means, group, compared) and fit.levels.size == means.width
  require polish.makes_nothing_up(compared, fit.effects, fit.levels)
  require polish.are_medians(fit.effects, compared.rows, fit.levels)
  claim every row in 0..means.height() {
    if fit.effects[row] is some(effect) {
      spec its_gaps = gaps(means.rows[row], fit.levels)
      not its_gaps.is_empty() and effect == middle_of(its_gaps)
    }
  } by {
    polish.a_higher_line_has_higher_gaps(means.rows[row], compared.rows[row], fit.levels)
    polish.a_higher_line_has_higher_gaps(compared.rows[row], means.rows[row], fit.levels)
  }
}
