part of standings

// The rules speak of scores, and the code works on their means. These say that it's all the same.

proof fn links_agree(ratings: Ratings, means: Grid, is_candidate: [Bool]) {
  require has_same_holes(ratings, means) and is_candidate == with_enough_scores(ratings)
  claim every group: List<Bool> {
    is_linked_majority(ratings, group)
      == (is_linked(means, is_candidate, group) and is_majority(group, is_candidate))
  }

  prove every grass in 0..means.height() {
    is_candidate[grass] == has_enough_scores(ratings, grass)
  }

  prove every side: List<Bool> {
    if is_island(means, is_candidate, side) { no_link_crosses(ratings, side) }
  }
}

// The rows with effects are an island inside the group, and there is one. A group that's linked
// can't be split, so they're all of it.
proof fn the_group_gets_effects(
  means: Grid,
  is_candidate: [Bool],
  group: [Bool],
  compared: Grid,
  fit: polish.Fit,
) {
  require is_island(means, is_candidate, group) and is_linked(means, is_candidate, group)
  require is_majority(group, is_candidate) or group.all(it => not it)
  require grid.is_among(means, group, compared)
  require polish.makes_nothing_up(compared, fit.effects, fit.levels)
  require polish.follows_every_link(compared, fit.effects, fit.levels)
  claim every row in 0..group.size { (fit.effects[row] is not none) == group[row] }
  claim every row in 0..group.size {
    if group[row] { fit.levels.any(it => it is not none) }
  }

  has_effect = fit.effects.map(it => it is not none)
  prove is_within(has_effect, group)

  prove is_island(means, is_candidate, has_effect)
  if group.find_where(it => it) is some(member) {
    linking.a_member_meets_another(means, is_candidate, group, member)
    prove fit.levels.any(it => it is not none)
    prove any row in 0..group.size { has_effect[row] }
  }
}

// A walk only has a level if it compares ranked grasses, and then none of their cells is emptied.
proof fn effects_come_from_the_means(means: Grid, group: [Bool], compared: Grid, fit: polish.Fit) {
  require grid.is_among(means, group, compared) and fit.levels.size == means.width
  require polish.makes_nothing_up(compared, fit.effects, fit.levels)
  require polish.are_medians(fit.effects, compared.rows, fit.levels)
  claim every row in 0..means.height() {
    if fit.effects[row] is some(effect) { effect == middle_of(gaps(means.rows[row], fit.levels)) }
  } by {
    polish.a_higher_line_has_higher_gaps(means.rows[row], compared.rows[row], fit.levels)
    polish.a_higher_line_has_higher_gaps(compared.rows[row], means.rows[row], fit.levels)
  }
}
