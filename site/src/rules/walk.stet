// One person's pass through a trial on one day, and all that they entered along the way.
import json { Json }
import time

pub type Score = Int where 1 <= it <= 9, "must be from 1 to 9"

// A skip holds no number, so nothing can mistake it for a zero or add it to a total.
pub type Mark = scored(Score) | skipped
pub Mark is Json

pub fn Mark.score(self) -> Score? {
  match self {
    :scored(score) => score
    :skipped => none
  }
}

pub type Walk {
  pub readonly key id: Text,
  pub readonly trial_id: Text,
  pub readonly date: time.Date,
  pub readonly rater: Text,
  pub readonly note: Text = "",
  // A walk that's set aside stays in the book, and is left out of the results.
  pub readonly is_set_aside: Bool = false,
  // All the marks for each plot's number, oldest first.
  pub readonly marks: Map<Int, List<Mark>> = Map(),
}
  // Whatever is done to a walk, each mark stays where it was entered.
  claim every method { keeps_marks(old self, self) }

pub Walk is Json

pub spec fn keeps_marks(was: Walk, now: Walk) -> Bool {
  every plot: Int { now.history(plot).starts_with(was.history(plot)) }
}

pub fn Walk.new(id: Str, trial_id: Str, date: time.Date, rater: Str, note: Str = "") -> Walk {
  claim every plot: Int { result.history(plot).is_empty() }

  Walk { id, trial_id, date, rater, note }
}

pub fn Walk.history(self, plot: Int) -> [Mark] {
  if @marks.get(plot) is some(marks) { marks[..] } else { [] }
}

// The mark that stands for a plot, which is the last one entered.
pub fn Walk.mark(self, plot: Int) -> Mark? { @history(plot).last() }

// A plot that was skipped or never reached has no score.
pub fn Walk.score(self, plot: Int) -> Score? {
  claim every score: Score {
    (result == some(score)) == (@history(plot).last() == some(Mark.scored(score)))
  }

  (try @mark(plot)).score()
}

// Enters a mark. If the plot already has one, this is a correction, and both are kept.
pub fn Walk.enter(edit self, plot: Int, mark: Mark) {
  claim @mark(plot) == some(mark)
  claim @history(plot)
    == (old self).history(plot) + if (old self).mark(plot) == some(mark) { [] } else { [mark] }
  claim every other: Int {
    other == plot or @history(other) == (old self).history(other)
  }

  if @mark(plot) == some(mark) { return }
  @marks.get_or_insert(plot, []).push(mark)
}

pub fn Walk.describe(edit self, date: time.Date, rater: Str, note: Str) {
  (@date, @rater, @note) = (date, rater, note)
}

pub fn Walk.set_aside(edit self, is_set_aside: Bool) { @is_set_aside = is_set_aside }

pub fn Walk.scored_count(self) -> Int { @marks.count((plot, _) => @score(plot) is not none) }

pub fn Walk.skipped_count(self) -> Int { @marks.count((plot, _) => @mark(plot) is some(:skipped)) }

// Whether no score was ever entered, not even one that was taken back later.
pub fn Walk.is_blank(self) -> Bool {
  claim if result {
    every _, marks in @marks {
      every mark in marks { mark is :skipped }
    }
  }

  @marks.all((_, marks) => marks.all(mark => mark is :skipped))
}
