// Ranks the grasses over some set of walks, and says why any of them can't be ranked.
//
// The claims on the pub functions state the rules. Those on the private ones only help to prove
// them.
import ./eligibility {
  has_enough_scores, is_linked_majority, has_enough_beside, is_beside, no_link_crosses,
  all_have_enough, with_enough_scores,
}
import ./grid { Grid }
import ./linking { is_island, is_linked, is_majority, is_within }
import ./points { Points, from_parts, middle_of, tenths_in, twice_median, twice_middle_of }
import ./polish { gaps, is_no_lower }
import ./ratings { Ratings, has_same_holes }
import ./walk { Score }

part proofs/standings

pub const min_scores = 4
pub const min_walks = 2

// `lead` is how far a grass is above the middle one. Only a ranked grass has any figure at all.
pub type Verdict = ranked(lead: Points) | too_few_scores | unlinked

pub data Standing { key grass: Int, score_count: Int, walk_count: Int, verdict: Verdict }

pub fn Standing.is_ranked(self) -> Bool { @verdict is :ranked(_) }

pub fn Standing.lead(self) -> Points? {
  // The claims on ranks and seasons go by this, so a slip here would change them too.
  claim every lead: Points { (result == some(lead)) == (@verdict == :ranked(lead)) }

  if @verdict is :ranked(lead) { lead } else { none }
}

// `levels` has what each walk gave a middling grass, in parts of a point, where that's known.
pub type Standings {
  pub readonly grasses: List<Standing>,
  pub readonly levels: List<Int?>,
  typical_scores: List<Points?>,
}
  // Just the ranked grasses have a typical score, which the page shows as their Score.
  claim @typical_scores.size == @grasses.size and every grass, standing in @grasses {
    (@typical_scores[grass] is not none) == (standing.verdict is :ranked(_))
  }

pub fn Standings.of(ratings: Ratings) -> Standings {
  // There's a standing for each grass, and a place for each walk's level.
  claim result.grasses.size == ratings.cells.size
  claim every grass, standing in result.grasses { standing.grass == grass }
  claim result.levels.size == ratings.walk_count

  // Only shared walks count, only grasses with enough scores make links, and it takes a majority.
  spec ranked = result.grasses.map(it => it.verdict is :ranked(_))
  claim is_linked_majority(ratings, ranked) or ranked.all(it => not it)

  // Every ranked grass has 4 scores over 2 walks that also scored another ranked grass.
  claim all_have_enough(ratings, ranked)

  // Every grass that deserves a rank gets one.
  claim every group: List<Bool> {
    if is_linked_majority(ratings, group) { is_within(group, ranked) }
  }

  // A skip adds to no count, and "too few scores" is said of just the grasses that were struck out.
  claim every grass, standing in result.grasses {
    standing.score_count == ratings.cells[grass].sum(scores => scores.size)
      and standing.walk_count == ratings.cells[grass].count(scores => not scores.is_empty())
      and (standing.verdict is :too_few_scores) == not has_enough_scores(ratings, grass)
  }

  // A lead is the median of how far the grass was above each walk's level, to a tenth.
  claim every grass, row in ratings.means().rows {
    if result.grasses[grass].verdict is :ranked(lead) {
      not gaps(row, result.levels).is_empty()
        and lead.units == tenths_in(middle_of(gaps(row, result.levels)))
    }
  }

  // A score is that lead before it's rounded, plus the median level. Only their sum is rounded.
  claim every grass, row in ratings.means().rows {
    if result.typical_score(grass) is some(score) {
      score.units == exact_tenths(gaps(row, result.levels), result.levels.filter_map(it => it))
    }
  }

  // This follows from the claim on leads, and only helps to prove the drought's figures.
  claim every standing in result.grasses {
    if standing.verdict is :ranked(_) { result.levels.any(it => it is not none) }
  }

  means = ratings.means()
  is_candidate = candidates(ratings, means)
  is_ranked = linking.main_group(means, is_candidate)

  proof links_agree(ratings, means, is_candidate)
  proof an_island_has_enough(ratings, means, is_candidate, is_ranked)

  compared = means.among(is_ranked)
  fit = polish.polish(compared)
  proof the_group_gets_effects(means, is_candidate, is_ranked, compared, fit)
  proof effects_come_from_the_means(means, is_ranked, compared, fit)

  grasses = standing_of_each(ratings, is_candidate, fit.effects)
  prove every grass in 0..grasses.size {
    (grasses[grass].verdict is :ranked(_)) == is_ranked[grass]
  }

  typical_scores = List.filled_by(grasses.size, grass => if is_ranked[grass] {
    lead_plus_level(polish.differences(means.rows[grass], fit.levels), polish.present(fit.levels))
  } else {
    none
  })

  Standings { grasses, levels: fit.levels, typical_scores }
}

// A grass's median lead over the walks that scored it, plus the median walk's level. Even rounding
// each of those to a whole part could cost a score that's halfway between two tenths.
pub fn lead_plus_level(leads: [Int], levels: [Int]) -> Points? {
  claim (result is none) == (leads.is_empty() or levels.is_empty())
  claim if result is some(score) { score.units == exact_tenths(leads, levels) }

  from_parts(((try twice_median(leads)) + (try twice_median(levels))) / 2)
}

// The sum of two medians. Halving it can drop half a part, but only toward zero, so that never
// takes it across the halfway mark between two tenths.
pub spec fn exact_tenths(leads: [Int], levels: [Int]) -> Int {
  tenths_in((twice_middle_of(leads) + twice_middle_of(levels)) / 2)
}

// Strikes out the grasses that fall short, and counts again, until none does.
fn candidates(ratings: Ratings, means: Grid) -> List<Bool> {
  proved require has_same_holes(ratings, means)
  claim result == with_enough_scores(ratings) and all_have_enough(ratings, result)

  var is_left = List.filled(means.height(), true)
  loop {
    // No grass that has enough is ever struck out.
    invariant is_left.size == means.height() and every group: List<Bool> {
      if all_have_enough(ratings, group) { is_within(group, is_left) }
    }

    is_kept = without_short(ratings, means, is_left)
    prove every group: List<Bool> {
      if all_have_enough(ratings, group) { is_within(group, is_kept) }
    } by {
      if all_have_enough(ratings, group) { more_grasses_share_more(ratings, group, is_left) }
    }

    if is_kept == is_left {
      proof the_largest_has_enough(ratings, is_left)
      return is_left
    }

    is_left = is_kept
  }
}

// A walk says nothing about a grass unless it scored another that's left, since the rater might
// explain it all.
fn without_short(ratings: Ratings, means: Grid, is_left: [Bool]) -> List<Bool> {
  proved require has_same_holes(ratings, means) and is_left.size == means.height()
  claim result.size == is_left.size and every grass in 0..result.size {
    result[grass] == (is_left[grass] and has_enough_beside(ratings, is_left, grass))
  }

  shared = means.among(is_left)
  proof shared_walks_agree(ratings, means, is_left, shared)
  List.filled_by(
    is_left.size,
    grass => is_left[grass] and has_enough(ratings.cells[grass], shared.rows[grass]),
  )
}

fn has_enough(row: [List<Score>], shared: [Int?]) -> Bool {
  proved require shared.size == row.size
  spec counted =
    range_list(0, row.size).filter(walk => not row[walk].is_empty() and shared[walk] is not none)
  claim result == (counted.sum(walk => row[walk].size) >= min_scores and counted.size >= min_walks)

  var scores = 0, walks = 0
  for walk, cell in row {
    spec so_far =
      range_list(0, walk).filter(it => not row[it].is_empty() and shared[it] is not none)

    invariant scores == so_far.sum(it => row[it].size) and walks == so_far.size

    if cell.is_empty() or shared[walk] is none { continue }
    scores += cell.size
    walks += 1
  }

  scores >= min_scores and walks >= min_walks
}

fn standing_of_each(ratings: Ratings, is_candidate: [Bool], effects: [Int?]) -> List<Standing> {
  proved require effects.size == ratings.cells.size and is_candidate.size == effects.size
  claim result.size == effects.size and every grass, standing in result {
    standing.grass == grass
      and standing.score_count == ratings.cells[grass].sum(scores => scores.size)
      and standing.walk_count == ratings.cells[grass].count(scores => not scores.is_empty())
      and match standing.verdict {
        :ranked(lead) => effects[grass] is some(parts) and lead.units == tenths_in(parts)
        :too_few_scores => effects[grass] is none and not is_candidate[grass]
        :unlinked => effects[grass] is none and is_candidate[grass]
      }
  }

  List.filled_by(
    effects.size,
    grass => standing_of(grass, ratings.cells[grass], is_candidate[grass], effects[grass]),
  )
}

fn standing_of(grass: Int, row: [List<Score>], is_candidate: Bool, effect: Int?) -> Standing {
  score_count = row.sum(cell => cell.size)
  walk_count = row.count(cell => not cell.is_empty())
  verdict: Verdict = match effect {
    some(parts) => :ranked(from_parts(parts))
    none if is_candidate => :unlinked
    none => :too_few_scores
  }

  Standing { grass, score_count, walk_count, verdict }
}

// What a grass would score on a typical one of these walks.
pub fn Standings.typical_score(self, grass: Int) -> Points? { @typical_scores[grass] }

// Grasses that show the same score share a rank.
pub fn Standings.rank(self, grass: Int) -> Int? {
  claim (result is none) == (@grasses[grass].verdict is not :ranked(_))

  score = try @typical_score(grass)
  1 + @typical_scores.count(other => other is some(theirs) and theirs > score)
}

// The ranked grasses from best to worst, and then the rest.
pub fn Standings.in_order(self) -> List<Standing> {
  claim is_permutation(result, @grasses)

  @grasses.sorted_by(it => if @typical_score(it.grass) is some(score) {
    (0, -score.units)
  } else {
    (1, 0)
  })
}

pub proof fn ranks_go_by_score(standings: Standings, a: Size, b: Size) {
  require a < standings.grasses.size and b < standings.grasses.size
  claim if standings.typical_score(a) is some(first)
      and standings.typical_score(b) is some(second) {
    standings.rank(a) is some(its_rank)
      and standings.rank(b) is some(other_rank)
      and (first == second) == (its_rank == other_rank)
      and (first > second) == (its_rank < other_rank)
  }
}

// Of two grasses that were scored on the same walks, one that never did worse is never behind.
pub proof fn a_better_grass_is_never_behind(ratings: Ratings, a: Size, b: Size) {
  require a < ratings.cells.size and b < ratings.cells.size

  claim if ratings.means() returns means
      and Standings.of(ratings) returns standings
      and standings.grasses[a].verdict is :ranked(high)
      and standings.grasses[b].verdict is :ranked(low)
      and every walk in 0..means.width { is_no_lower(means.rows[a][walk], means.rows[b][walk]) } {
    high >= low
      and standings.typical_score(a) is some(higher)
      and standings.typical_score(b) is some(lower)
      and higher >= lower
  }

  if ratings.means() returns means and Standings.of(ratings) returns standings {
    polish.a_higher_line_has_higher_gaps(means.rows[b], means.rows[a], standings.levels)
  }
}

// How far a ranked grass was above the middle one on a single walk that scored it.
pub fn Standings.lead_on(self, means: Grid, grass: Int, walk: Int) -> Points? {
  claim if result is not none {
    means.rows[grass][walk] is not none and @grasses[grass].verdict is :ranked(_)
  }

  if not @grasses[grass].is_ranked() { return none }
  from_parts((try means.rows[grass][walk]) - (try @levels[walk]))
}
