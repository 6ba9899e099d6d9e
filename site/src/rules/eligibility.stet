// Who deserves a rank, said plainly and for claims alone. These are the README's rules 3 and 4,
// with their own copies of the numbers, so that a slip in standings.stet can't change them too.
import ./linking { is_majority, is_within }
import ./ratings { Ratings }

// Whether a walk scored both a grass and another one that's in the group.
pub spec fn is_beside(ratings: Ratings, group: [Bool], grass: Int, walk: Int) -> Bool {
  require 0 <= grass < ratings.cells.size and group.size == ratings.cells.size
  require 0 <= walk < ratings.walk_count

  not ratings.cells[grass][walk].is_empty() and any other in 0..group.size {
    other != grass and group[other] and not ratings.cells[other][walk].is_empty()
  }
}

pub spec fn has_enough_beside(ratings: Ratings, group: [Bool], grass: Int) -> Bool {
  require 0 <= grass < ratings.cells.size and group.size == ratings.cells.size

  shared = range_list(0, ratings.walk_count).filter(walk => is_beside(ratings, group, grass, walk))
  shared.sum(walk => ratings.cells[grass][walk].size) >= 4 and shared.size >= 2
}

// Whether each grass in a group has 4 scores over 2 walks that also scored another in the group.
pub spec fn all_have_enough(ratings: Ratings, group: [Bool]) -> Bool {
  group.size == ratings.cells.size and every grass in 0..group.size {
    if group[grass] { has_enough_beside(ratings, group, grass) }
  }
}

// Striking out the grasses that fall short, until none does, leaves the largest such group.
pub spec fn has_enough_scores(ratings: Ratings, grass: Int) -> Bool {
  require 0 <= grass < ratings.cells.size

  any group: List<Bool> { all_have_enough(ratings, group) and group[grass] }
}

pub spec fn with_enough_scores(ratings: Ratings) -> [Bool] {
  range_list(0, ratings.cells.size).map(grass => has_enough_scores(ratings, grass))
}

// Whether no walk scored on both sides of a split. Only grasses with enough scores make links.
pub spec fn no_link_crosses(ratings: Ratings, side: [Bool]) -> Bool {
  side.size == ratings.cells.size and every walk in 0..ratings.walk_count {
    every a, first in ratings.cells {
      every b, second in ratings.cells {
        if has_enough_scores(ratings, a)
            and has_enough_scores(ratings, b)
            and not first[walk].is_empty()
            and not second[walk].is_empty() {
          side[a] == side[b]
        }
      }
    }
  }
}

// A group of grasses that have enough scores, are more than half of those, and can't be split
// without breaking a link.
pub spec fn is_linked_majority(ratings: Ratings, group: [Bool]) -> Bool {
  is_within(group, with_enough_scores(ratings))
    and is_majority(group, with_enough_scores(ratings))
    and every side: List<Bool> {
      if no_link_crosses(ratings, side) {
        every a in 0..group.size {
          every b in 0..group.size {
            if group[a] and group[b] { side[a] == side[b] }
          }
        }
      }
    }
}
