// What the results are worked out from. A sheet holds one trait's marks from one walk, so a rule
// that's given sheets can't see any other trait.
import time
import ./walk { Mark, Score, Walk }

pub data Sheet {
  key id: Text,
  date: time.Date,
  rater: Text,
  is_set_aside: Bool,
  // All the marks for each plot's number, oldest first.
  marks: Map<Int, List<Mark>>,
}

pub fn Sheet.of(walk: Walk) -> Sheet {
  Sheet {
    id: walk.id,
    date: walk.date,
    rater: walk.rater,
    is_set_aside: walk.is_set_aside,
    marks: walk.marks,
  }
}

pub fn Sheet.history(self, plot: Int) -> [Mark] {
  if @marks.get(plot) is some(marks) { marks[..] } else { [] }
}

// A plot that was skipped or never reached has no score.
pub fn Sheet.score(self, plot: Int) -> Score? {
  claim every score: Score {
    (result == some(score)) == (@history(plot).last() == some(Mark.scored(score)))
  }

  (try @history(plot).last()).score()
}
