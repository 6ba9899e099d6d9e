// One person's pass through a trial on one day, and all that they entered along the way.
import json { Json }
import time
import ./points { Points }

pub type Score = Int where 1 <= it <= 9, "must be from 1 to 9"

// Turf that scores under this is dead, or as good as dead.
pub const least_alive: Points = 2.0

// A skip holds no number, so nothing can mistake it for a zero or add it to a total.
pub type Mark = scored(Score) | skipped
pub Mark is Json

pub fn Mark.score(self) -> Score? {
  match self {
    :scored(score) => score
    :skipped => none
  }
}

pub fn Mark.describe(self) -> Text {
  match self {
    :scored(score) => "{score}"
    :skipped => "skipped"
  }
}

pub type Walk {
  pub readonly key id: Text,
  pub readonly trial_id: Text,
  pub readonly date: time.Date,
  pub readonly rater: Text,
  pub readonly note: Text = "",
  // A walk that's set aside stays in the book, and is left out of the results.
  pub readonly is_set_aside: Bool = false,
  // All the marks for each plot's number, oldest first.
  pub readonly marks: Map<Int, List<Mark>> = Map(),
}
  // Whatever is done to a walk, each mark stays where it was entered.
  claim every method { keeps_marks(old self, self) }

pub Walk is Json

pub spec fn keeps_marks(was: Walk, now: Walk) -> Bool {
  every plot: Int { now.history(plot).starts_with(was.history(plot)) }
}

pub spec fn was_never_scored(walk: Walk) -> Bool {
  every plot: Int {
    every mark in walk.history(plot) { mark is :skipped }
  }
}

pub fn Walk.new(id: Str, trial_id: Str, date: time.Date, rater: Str, note: Str = "") -> Walk {
  claim every plot: Int { result.history(plot).is_empty() }

  Walk { id, trial_id, date, rater, note }
}

pub fn Walk.history(self, plot: Int) -> [Mark] {
  if @marks.get(plot) is some(marks) { marks[..] } else { [] }
}

// The mark that stands for a plot, which is the last one entered.
pub fn Walk.mark(self, plot: Int) -> Mark? { @history(plot).last() }

// A plot that was skipped or never reached has no score.
pub fn Walk.score(self, plot: Int) -> Score? {
  claim every score: Score {
    (result == some(score)) == (@history(plot).last() == some(Mark.scored(score)))
  }

  (try @mark(plot)).score()
}

// Enters a mark. If the plot already has one, this is a correction, and both are kept.
pub fn Walk.enter(edit self, plot: Int, mark: Mark) {
  claim @mark(plot) == some(mark)
  claim @history(plot)
    == (old self).history(plot) + if (old self).mark(plot) == some(mark) { [] } else { [mark] }
  claim every other: Int {
    other == plot or @history(other) == (old self).history(other)
  }

  if @mark(plot) == some(mark) { return }
  @marks.get_or_insert(plot, []).push(mark)
}

pub fn Walk.describe(edit self, date: time.Date, rater: Str, note: Str) {
  (@date, @rater, @note) = (date, rater, note)
}

pub fn Walk.set_aside(edit self, is_set_aside: Bool) { @is_set_aside = is_set_aside }

pub fn Walk.scored_count(self) -> Int { @marks.count((plot, _) => @score(plot) is not none) }

pub fn Walk.skipped_count(self) -> Int { @marks.count((plot, _) => @mark(plot) is some(:skipped)) }

// Whether no score was ever entered, not even one that was taken back later.
pub fn Walk.is_blank(self) -> Bool {
  claim result == was_never_scored(self)

  @marks.all((_, marks) => marks.all(mark => mark is :skipped))
}

// Takes the further marks that another device's copy of this walk has. Returns false, and takes
// nothing, if the two copies tell different stories about some plot.
pub fn Walk.catch_up(edit self, other: Walk) -> Bool {
  claim if result { keeps_marks(other, self) } else { identical(self, old self) }
  claim result == every plot: Int {
    other.history(plot).starts_with((old self).history(plot))
      or (old self).history(plot).starts_with(other.history(plot))
  }

  // No mark is made up. Each plot's marks are those of one copy or the other.
  claim every plot: Int {
    @history(plot) == (old self).history(plot) or @history(plot) == other.history(plot)
  }

  if not other.marks.all(
    (plot, theirs) => theirs.starts_with(@history(plot)) or @history(plot).starts_with(theirs)
  ) {
    return false
  }

  for plot, theirs in other.marks {
    if theirs.size > @history(plot).size { @marks[plot] = theirs }
  }

  true
}

// The same marks under another id, set aside so that they aren't counted twice.
pub fn Walk.as_spare(self, id: Str, note: Str) -> Walk {
  claim keeps_marks(self, result) and result.is_set_aside

  Walk { ..self, id, note, is_set_aside: true }
}
