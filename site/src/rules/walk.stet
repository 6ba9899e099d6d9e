// One person's pass through a trial on one day, and all that they entered along the way.
import json { Json }
import time
import ./points { Points }
import ./traits { quality }

pub type Score = Int where 1 <= it <= 9, "must be from 1 to 9"

// Turf that scores under this is dead, or as good as dead.
pub const least_alive: Points = 2.0

// A skip holds no number, so nothing can mistake it for a zero or add it to a total.
pub type Mark = scored(Score) | skipped
pub Mark is Json

pub fn Mark.score(self) -> Score? {
  match self {
    :scored(score) => score
    :skipped => none
  }
}

pub fn Mark.describe(self) -> Text {
  match self {
    :scored(score) => "{score}"
    :skipped => "skipped"
  }
}

// All of one trait's marks for each plot's number, oldest first.
pub type Marks = Map<Int, List<Mark>>

pub fn history_in(marks: Marks, plot: Int) -> [Mark] {
  if marks.get(plot) is some(history) { history[..] } else { [] }
}

pub type Walk {
  pub readonly key id: Text,
  pub readonly trial_id: Text,
  pub readonly date: time.Date,
  pub readonly rater: Text,
  pub readonly note: Text = "",
  // A walk that's set aside stays in the book, and is left out of the results.
  pub readonly is_set_aside: Bool = false,
  // The keys are the ids of the walk's traits, even those that have no mark yet.
  pub readonly marks: Map<Text, Marks>,
  // The plot that was reached last. A correction doesn't move it.
  pub readonly latest_plot: Int? = none,
}
  // A walk always has at least one trait.
  claim not @marks.is_empty()
  // Whatever is done to a walk, each score stays where it was entered. So does each skip, unless
  // its trait is unticked.
  claim every method { keeps_scores(old self, self) }
  claim every method except [set_traits] { keeps_marks(old self, self) }
  claim every method except [set_traits, catch_up] { has_same_traits(old self, self) }
  // No mark or merge changes who walked, when, or what they noted.
  claim every method except [set_details] {
    (@date, @rater, @note) == (old @date, old @rater, old @note)
  }

// A tab that still runs the page from before traits can't read this, and so can't save over it
// without its other traits.
pub Walk is Json {
  is_saved = true
  version = 2

  fn upgrade(take old: WalkV1) -> Walk {
    WalkV1 { id, trial_id, date, rater, note, is_set_aside, marks } = take old
    latest_plot = marks.keys().last()
    var by_trait = Map<Text, Marks>()
    by_trait[quality.id] = marks
    Walk { id, trial_id, date, rater, note, is_set_aside, marks: by_trait, latest_plot }
  }
}

// A walk as it was saved before there were traits.
data WalkV1 {
  id: Text,
  trial_id: Text,
  date: time.Date,
  rater: Text,
  note: Text = "",
  is_set_aside: Bool = false,
  marks: Map<Int, List<Mark>> = Map(),
}

pub WalkV1 is Json

pub spec fn keeps_marks(was: Walk, now: Walk) -> Bool {
  every trait: Text {
    every plot: Int {
      now.history(trait, plot).starts_with(was.history(trait, plot))
    }
  }
}

// Each trait keeps all of its marks, unless it never had a score and is no longer on the walk.
pub spec fn keeps_scores(was: Walk, now: Walk) -> Bool {
  every trait: Text {
    if now.has(trait) {
      every plot: Int {
        now.history(trait, plot).starts_with(was.history(trait, plot))
      }
    } else {
      was_never_scored_in(trait, was)
    }
  }
}

spec fn has_same_traits(a: Walk, b: Walk) -> Bool {
  every trait: Text { a.has(trait) == b.has(trait) }
}

pub spec fn was_never_scored(walk: Walk) -> Bool {
  every trait: Text { was_never_scored_in(trait, walk) }
}

pub spec fn was_never_scored_in(trait: Str, walk: Walk) -> Bool {
  every plot: Int {
    every mark in walk.history(trait, plot) { mark is :skipped }
  }
}

// Here and in the methods below, a trait is given by its id.
pub fn Walk.new(
  id: Str,
  trial_id: Str,
  traits: [Text],
  date: time.Date,
  rater: Str,
  note: Str = "",
) -> Walk {
  require not traits.is_empty()
  claim every trait: Text { result.has(trait) == traits.has(trait) }
  claim every trait: Text {
    every plot: Int { result.history(trait, plot).is_empty() }
  }

  var marks = Map<Text, Marks>()
  for trait in traits { marks[trait] = Map() }
  Walk { id, trial_id, date, rater, note, marks }
}

pub fn Walk.has(self, trait: Str) -> Bool { @marks.has(trait) }

pub fn Walk.history(self, trait: Str, plot: Int) -> [Mark] {
  if @marks.get(trait) is some(marks) { history_in(marks, plot) } else { [] }
}

// The mark that stands for a plot's trait, which is the last one entered.
pub fn Walk.mark(self, trait: Str, plot: Int) -> Mark? { @history(trait, plot).last() }

// Enters a mark. If that trait of the plot already has one, this is a correction, and both are
// kept.
pub fn Walk.enter(edit self, trait: Str, plot: Int, mark: Mark) {
  claim if @has(trait) {
    @mark(trait, plot) == some(mark)
      and @history(trait, plot)
        == (old self).history(trait, plot)
          + if (old self).mark(trait, plot) == some(mark) { [] } else { [mark] }
  }

  claim every other: Int {
    other == plot or @history(trait, other) == (old self).history(trait, other)
  }

  claim every other: Text {
    other == trait or identical(@marks.get(other), (old self).marks.get(other))
  }

  standing = @mark(trait, plot)
  if standing == some(mark) { return }
  if edit @marks.get(trait) is some(marks) {
    marks.get_or_insert(plot, []).push(mark)
    if standing is none { @latest_plot = plot }
  }
}

// Skips each of a plot's traits that has no mark yet.
pub fn Walk.skip_rest(edit self, plot: Int) {
  claim every trait: Text {
    every other: Int {
      spec was = (old self).history(trait, other)
      if @has(trait) and other == plot and was.is_empty() {
        @history(trait, other) == [Mark.skipped]
      } else {
        @history(trait, other) == was
      }
    }
  }

  traits = @marks.keys()
  for at, trait in traits {
    invariant every it: Text {
      every other: Int {
        spec was = (old self).history(it, other)
        @history(it, other)
          == if traits[..at].has(it) and other == plot and was.is_empty() {
            [Mark.skipped]
          } else {
            was
          }
      }
    }

    if @mark(trait, plot) is none { @enter(trait, plot, :skipped) }
  }
}

pub fn Walk.set_details(edit self, date: time.Date, rater: Str, note: Str) {
  (@date, @rater, @note) = (date, rater, note)
}

// Gives the walk the traits that are ticked. One that has ever had a score stays all the same, and
// nothing changes if none would be left.
pub fn Walk.set_traits(edit self, ticked: [Text]) {
  claim if ticked.is_empty() and was_never_scored(old self) {
    identical(self, old self)
  } else {
    every trait: Text {
      @has(trait) == (ticked.has(trait) or not was_never_scored_in(trait, old self))
    }
  }

  // A trait that stays has just the marks that it had, and one that joins has none.
  claim every trait: Text {
    every plot: Int {
      if @has(trait) { @history(trait, plot) == (old self).history(trait, plot) }
    }
  }

  claim identical(self, Walk { ..old self, marks: @marks, latest_plot: @latest_plot })

  wanted = ticked + @marks.keys().filter(trait => @was_scored_in(trait))
  prove every it: Text {
    wanted.has(it) == (ticked.has(it) or not was_never_scored_in(it, self))
  }

  if wanted.is_empty() { return }
  for at, trait in wanted {
    invariant every it: Text { @has(it) == ((old self).has(it) or wanted[..at].has(it)) }
    invariant every it: Text {
      every plot: Int { @history(it, plot) == (old self).history(it, plot) }
    }

    if not @marks.has(trait) { @marks[trait] = Map() }
  }

  @marks.retain((trait, _) => wanted.has(trait))
  prove @marks.has(wanted[0])

  // The latest plot may have been reached only by a skip that has now gone.
  reached_last = @marks.values().filter_map(marks => marks.keys().last())
  if not reached_last.any(plot => plot == @latest_plot) { @latest_plot = reached_last.first() }
}

pub fn Walk.set_aside(edit self, is_set_aside: Bool) { @is_set_aside = is_set_aside }

pub fn Walk.scored_count(self) -> Int { @count_standing(mark => mark is :scored(_)) }

pub fn Walk.skipped_count(self) -> Int { @count_standing(mark => mark is :skipped) }

fn Walk.count_standing(self, is_wanted: fn(Mark) -> Bool) -> Int {
  var total = 0
  for _, marks in @marks {
    total += marks.count((_, history) => history.last() is some(mark) and is_wanted(mark))
  }

  total
}

// Whether no score was ever entered, not even one that was taken back later.
pub fn Walk.is_blank(self) -> Bool {
  claim result == was_never_scored(self)

  @marks.all((_, marks) => marks.all((_, history) => history.all(mark => mark is :skipped)))
}

// Whether a trait has ever had a score, even one that was taken back later.
pub fn Walk.was_scored_in(self, trait: Str) -> Bool {
  claim result == not was_never_scored_in(trait, self)

  marks = @marks.get(trait) else return false
  marks.any((_, history) => history.any(mark => mark is :scored(_)))
}

// Whether, on every plot, one copy's marks for a trait carry on from the other's.
spec fn agree_in(trait: Str, a: Walk, b: Walk) -> Bool {
  every plot: Int {
    a.history(trait, plot).starts_with(b.history(trait, plot))
      or b.history(trait, plot).starts_with(a.history(trait, plot))
  }
}

// Takes the further marks that another device's copy of this walk has, in each trait in which the
// two tell the same story. Returns false if they differ in any.
pub fn Walk.catch_up(edit self, other: Walk) -> Bool {
  claim result == every trait: Text { agree_in(trait, old self, other) }
  claim if result { keeps_scores(other, self) }

  // A trait that only the other copy has joins just if it has ever had a score there.
  claim every trait: Text {
    @has(trait) == ((old self).has(trait) or not was_never_scored_in(trait, other))
  }

  // What becomes of a trait goes by that trait's marks alone.
  claim every trait: Text {
    if @has(trait) and agree_in(trait, old self, other) {
      every plot: Int {
        @history(trait, plot).starts_with(other.history(trait, plot))
      }
    } else {
      identical(@marks.get(trait), (old self).marks.get(trait))
    }
  }

  // No mark is made up, or moved to another trait. Each history is that of one copy or the other.
  claim every trait: Text {
    every plot: Int {
      @history(trait, plot) == (old self).history(trait, plot)
        or @history(trait, plot) == other.history(trait, plot)
    }
  }

  var do_all_agree = true
  for trait, _ in other.marks {
    // Each trait that's done has been merged if the copies agree in it, and the rest are untouched.
    invariant keeps_marks(old self, self)
    invariant every it: Text {
      @has(it) == ((old self).has(it) or (not _rest.has(it) and not was_never_scored_in(it, other)))
    }

    invariant do_all_agree
      == every done: Text { _rest.has(done) or agree_in(done, old self, other) }
    invariant every it: Text {
      if not _rest.has(it) and @has(it) and agree_in(it, old self, other) {
        has_longer_of(it, self, old self, other)
      } else {
        identical(@marks.get(it), (old self).marks.get(it))
      }
    }

    if not @has(trait) {
      if not other.was_scored_in(trait) { continue }
      @marks[trait] = Map()
    }

    if not @catch_up_in(trait, other) { do_all_agree = false }
  }

  do_all_agree
}

spec fn has_longer_of(trait: Str, now: Walk, a: Walk, b: Walk) -> Bool {
  every plot: Int {
    spec (first, second) = (a.history(trait, plot), b.history(trait, plot))
    now.history(trait, plot) == if first.size < second.size { second } else { first }
  }
}

fn Walk.catch_up_in(edit self, trait: Str, other: Walk) -> Bool {
  proved require @has(trait)
  claim result == agree_in(trait, old self, other)
  claim if result { has_longer_of(trait, self, old self, other) } else { identical(self, old self) }
  claim every it: Text {
    it == trait or identical(@marks.get(it), (old self).marks.get(it))
  }

  theirs = other.marks.get(trait) else return true
  if not theirs.all(
    (plot, history) => history.starts_with(@history(trait, plot))
      or @history(trait, plot).starts_with(history)
  ) {
    return false
  }

  if edit @marks.get(trait) is some(mine) {
    for plot, history in theirs {
      known = history_in(mine, plot).size
      if history.size <= known { continue }
      mine[plot] = history
      if known == 0 { @latest_plot = plot }
    }
  }

  true
}

// The same marks under another id, set aside so that they aren't counted twice.
pub fn Walk.as_spare(self, id: Str, note: Str) -> Walk {
  claim keeps_marks(self, result) and result.is_set_aside

  Walk { ..self, id, note, is_set_aside: true }
}
