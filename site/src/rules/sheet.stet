// What the results are worked out from. A sheet holds one trait's marks from one walk, so a rule
// that's given sheets can't see any other trait.
import time
import ./walk { Mark, Marks, Score, Walk, history_in }

pub data Sheet { key id: Text, date: time.Date, rater: Text, is_set_aside: Bool, marks: Marks }

// It's none if the walk doesn't have that trait.
pub fn Sheet.of(walk: Walk, trait: Str) -> Sheet? {
  claim (result is none) == not walk.has(trait)

  // It has that trait's marks just as they were entered, so a skip stays a skip.
  claim if result is some(sheet) {
    (sheet.id, sheet.date, sheet.rater, sheet.is_set_aside)
        == (walk.id, walk.date, walk.rater, walk.is_set_aside)
      and every plot: Int { sheet.history(plot) == walk.history(trait, plot) }
  }

  Sheet {
    id: walk.id,
    date: walk.date,
    rater: walk.rater,
    is_set_aside: walk.is_set_aside,
    marks: try walk.marks.get(trait),
  }
}

pub fn sheets_in(trait: Str, walks: [Walk]) -> List<Sheet> {
  walks.filter_map(walk => Sheet.of(walk, trait))
}

pub fn Sheet.history(self, plot: Int) -> [Mark] { history_in(@marks, plot) }

// A plot that was skipped or never reached has no score.
pub fn Sheet.score(self, plot: Int) -> Score? {
  claim every score: Score {
    (result == some(score)) == (@history(plot).last() == some(Mark.scored(score)))
  }

  (try @history(plot).last()).score()
}

// No score, skip or correction in one trait changes the sheets that another's figures are made
// from.
pub proof fn a_mark_stays_in_its_trait(
  walks: List<Walk>,
  at: Size,
  trait: Str,
  plot: Int,
  mark: Mark,
  other: Str,
) {
  require at < walks.size and other != trait
  claim if with_mark(walks, at, trait, plot, mark) returns changed {
    identical(sheets_in(other, changed), sheets_in(other, walks))
  }
}

fn with_mark(walks: List<Walk>, at: Size, trait: Str, plot: Int, mark: Mark) -> List<Walk> {
  var changed = walks
  changed[at].enter(trait, plot, mark)
  changed
}

// Nor does a whole walk that's only for other traits.
pub proof fn other_walks_change_nothing(walks: [Walk], trait: Str) {
  claim identical(sheets_in(trait, walks), sheets_in(trait, walks.filter(walk => walk.has(trait))))
}
