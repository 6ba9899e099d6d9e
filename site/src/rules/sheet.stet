// What the results are worked out from. A sheet holds one trait's marks from one walk, so a rule
// that's given sheets can't see any other trait.
import time
import ./walk { Mark, Marks, Score, Walk, history_in }

pub data Sheet { key id: Text, date: time.Date, rater: Text, is_set_aside: Bool, marks: Marks }

// It's none if the walk doesn't have that trait.
pub fn Sheet.of(walk: Walk, trait: Str) -> Sheet? {
  Sheet {
    id: walk.id,
    date: walk.date,
    rater: walk.rater,
    is_set_aside: walk.is_set_aside,
    marks: try walk.marks.get(trait),
  }
}

pub fn sheets_in(trait: Str, walks: [Walk]) -> List<Sheet> {
  walks.filter_map(walk => Sheet.of(walk, trait))
}

pub fn Sheet.history(self, plot: Int) -> [Mark] { history_in(@marks, plot) }

// A plot that was skipped or never reached has no score.
pub fn Sheet.score(self, plot: Int) -> Score? {
  claim every score: Score {
    (result == some(score)) == (@history(plot).last() == some(Mark.scored(score)))
  }

  (try @history(plot).last()).score()
}
