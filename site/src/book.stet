// The trials and walks that this browser has saved. Nothing else on the page changes them.
// The claims here cover every handler, since app.stet rules out any other way to write or erase.
// They go by what was read, so each also says that the browser had handed over its records.
import ./overwrites
import ./rules/backup { spare_of }
import ./rules/field { keeps_layout }
import ./rules/sample
import ./rules/traits { Refusal }
import ./rules/trial { Drought, Trial }
import ./rules/walk { Mark, Walk, keeps_scores, was_never_scored }
import ./rules/walk_draft { Changes, Details }
import ./shelf

pub live trials = shelf.trials().sorted_by(trial => trial.name)

// A trial's walks, oldest first.
pub fn walks_of(trial_id: Str) -> List<Walk> {
  shelf.walks().filter(it => it.trial_id == trial_id).sorted_by(it => (it.date, it.rater, it.id))
}

task offer_sample {
  run while shelf.has_records() and @trials.is_empty()

  add_trial(sample.sample_trial())
  for walk in sample.sample_walks() { add_walk(walk) }
}

pub fn trial(id: Str) -> Trial? {
  if shelf.read_trial(id) is :found(saved) { saved } else { none }
}

pub fn walk(id: Str) -> Walk? {
  if shelf.read_walk(id) is :found(saved) { saved } else { none }
}

// Adding never replaces what's saved, even if that can't be read.
pub fn add_trial(new: Trial) {
  claim before shelf.write_trial(id, trial) {
    last shelf.has_records returned true
      and trial.id == id
      and last shelf.read_trial(id) returned :missing
  }

  if not shelf.has_records() { return }
  if shelf.read_trial(new.id) is :missing { shelf.write_trial(new.id, new) }
}

pub fn add_walk(new: Walk) -> ignorable Bool {
  claim before shelf.write_walk(id, walk) {
    last shelf.has_records returned true
      and walk.id == id
      and last shelf.read_walk(id) returned :missing
  }

  if not shelf.has_records() or shelf.read_walk(new.id) is not :missing { return false }
  shelf.write_walk(new.id, new)
  true
}

pub fn change_trial(id: Str, change: fn(edit Trial)) {
  // A new layout would give the saved scores to other grasses.
  claim before shelf.write_trial(key, now) {
    last shelf.has_records returned true
      and last shelf.read_trial(key) returned :found(was)
      and now.id == was.id
      and keeps_layout(was.field, now.field)
  }

  if not shelf.has_records() { return }
  :found(was) = shelf.read_trial(id) else return
  var now = was
  change(edit now)
  if now != was { shelf.write_trial(id, now) }
}

fn change_walk(id: Str, change: fn(edit Walk)) {
  // What replaces a saved walk is in the same trial, and has all of its marks, but for those of an
  // unticked trait that never had a score.
  claim before shelf.write_walk(key, now) {
    last shelf.has_records returned true
      and last shelf.read_walk(key) returned :found(was)
      and keeps_scores(was, now)
      and now.id == was.id
      and now.trial_id == was.trial_id
  }

  if not shelf.has_records() { return }
  :found(was) = shelf.read_walk(id) else return
  var now = was
  change(edit now)
  if now != was { shelf.write_walk(id, now) }
}

pub fn enter_mark(walk_id: Str, trait: Str, plot: Int, mark: Mark) {
  // If the walk is there and has the trait, the mark is written as it was entered, unless it
  // already stands.
  claim shelf.read_walk(walk_id) called or shelf.has_records returned false
  claim after shelf.read_walk(_) returned :found(was) {
    not was.has(trait)
      or was.mark(trait, plot) == some(mark)
      or any shelf.write_walk(key, now) returned _ {
        key == walk_id and now.history(trait, plot) == was.history(trait, plot) + [mark]
      }
  }

  mark_here(walk_id, it => it.enter(trait, plot, mark))
}

pub fn skip_plot(walk_id: Str, plot: Int) { mark_here(walk_id, it => it.skip_rest(plot)) }

fn mark_here(walk_id: Str, change: fn(edit Walk)) {
  change_walk(walk_id, it => {
    change(edit it)
    overwrites.remember(walk_id, it)
  })
}

// Saves what was changed in a walk's form.
pub fn amend_walk(id: Str, changes: Changes) {
  // What the form didn't change keeps what the walk has by now.
  claim before shelf.write_walk(key, now) {
    last shelf.read_walk(key) returned :found(was)
      and now.date == (changes.date else was.date)
      and now.rater == (changes.rater else was.rater)
      and now.note == (changes.note else was.note)
      and now.is_set_aside == was.is_set_aside
  }

  // No other walk changes, and nor does the trial.
  claim before shelf.write_walk(key, _) { key == id }
  claim never uses shelf.erase_walk
  claim never uses shelf.write_trial

  change_walk(id, it => {
    details = Details.of(it).after(changes)
    it.set_details(details.date, details.rater, details.note)
    it.set_traits(details.traits)
  })

  overwrites.forget_unticked()
}

pub fn set_walk_aside(id: Str, is_set_aside: Bool) {
  change_walk(id, it => it.set_aside(is_set_aside))
}

// A walk that has ever had a score can't be discarded.
pub fn discard_walk(id: Str) -> Bool {
  claim before shelf.erase_walk(key) {
    last shelf.has_records returned true
      and last shelf.read_walk(key) returned :found(was)
      and was_never_scored(was)
  }

  if not shelf.has_records() { return false }
  is_blank = walk(id)?.is_blank() else false
  if is_blank { shelf.erase_walk(id) }
  is_blank
}

// A trial can only be discarded while all its walks could be. One that can't be read may be its
// own, and without the layout, nobody could tell which grass those scores were for.
pub fn discard_trial(id: Str) -> Bool {
  claim before shelf.erase_trial(key) {
    last shelf.has_records returned true
      and last shelf.can_read_all_walks returned true
      and last shelf.walks returned saved
      and every it in saved {
        if it.trial_id == key { was_never_scored(it) }
      }
  }

  if not shelf.has_records() or not shelf.can_read_all_walks() { return false }
  its_walks = walks_of(id)
  if not its_walks.all(it => it.is_blank()) { return false }
  shelf.erase_trial(id)
  for blank in its_walks { _ = discard_walk(blank.id) }
  true
}

pub fn add_drought(trial_id: Str, drought: Drought) -> Bool {
  var was_added = false
  change_trial(trial_id, it => was_added = it.add_drought(drought))
  was_added
}

// Returns why not, if it's refused.
pub fn add_trait(trial_id: Str, name: Str) -> Refusal? {
  var refusal: Refusal? = none
  change_trial(trial_id, it => refusal = it.added_traits.add(name))
  refusal
}

// A trait stays while any walk has it, and one that can't be read may.
pub fn remove_trait(trial_id: Str, trait: Str) -> Bool {
  claim before shelf.write_trial(_, _) {
    last shelf.can_read_all_walks returned true
      and last shelf.walks returned saved
      and every it in saved {
        if it.trial_id == trial_id { not it.has(trait) }
      }
  }

  if not shelf.can_read_all_walks() or walks_of(trial_id).any(it => it.has(trait)) { return false }
  change_trial(trial_id, it => it.added_traits.remove(trait))
  true
}

// A copy is `partly_taken` if it differs in one trait, and had further marks in another.
pub type Arrival = added | extended | unchanged | differing | partly_taken

// Adds another copy of a walk, or its further marks. If it differs, it's also kept as a spare.
pub fn merge_walk(theirs: Walk) -> Arrival {
  if add_walk(theirs) { return :added }
  var arrival = Arrival.differing
  change_walk(theirs.id, mine => {
    if mine.trial_id != theirs.trial_id { return }
    before = copy mine.marks
    do_agree = mine.catch_up(theirs)
    arrival = match (do_agree, mine.marks == before) {
      (true, true) => :unchanged
      (true, false) => :extended
      (false, true) => :differing
      (false, false) => :partly_taken
    }
  })

  if arrival is :differing | :partly_taken { add_walk(spare_of(theirs)) }
  arrival
}
