// The trials and walks that this browser has saved. Nothing else on the page writes to them.
import storage
import time
import ./rules/backup { Backup, spare_of }
import ./rules/sample
import ./rules/trial { Drought, Trial }
import ./rules/walk { Mark, Walk }

// Each walk is a record of its own, so that saving one can't disturb another.
live saved_trials = storage.records<Trial>("trials")
live saved_walks = storage.records<Walk>("walks")

// This is only read as the page opens, so that two tabs can show different trials.
var open_id = Storage.get(:local, "open trial") else sample.id

pub live is_loading = @saved_trials.is_loading or @saved_walks.is_loading
pub live has_save_failed = @saved_trials.has_failed or @saved_walks.has_failed
pub live unreadable_count = @saved_trials.unreadable.size + @saved_walks.unreadable.size
pub live trials = @saved_trials.all.values().sorted_by(trial => trial.name)
pub live open_trial: Trial? = @saved_trials.all.get(@open_id) else @trials.first()

pub live walks: List<Walk> = if @open_trial is some(shown) { walks_of(shown.id) } else { [] }

// A trial's walks, oldest first.
fn walks_of(trial_id: Str) -> List<Walk> {
  @saved_walks.all.values()
    .filter(it => it.trial_id == trial_id)
    .sorted_by(it => (it.date, it.rater, it.id))
}

task offer_sample {
  run while not @is_loading and @saved_trials.all.is_empty()

  add_trial(sample.sample_trial())
  for walk in sample.sample_walks() { add_walk(walk) }
}

pub fn trial(id: Str) -> Trial? { @saved_trials.all.get(id) }

pub fn walk(id: Str) -> Walk? { @saved_walks.all.get(id) }

// Adding never replaces what's saved, even if that can't be read.
pub fn add_trial(trial: Trial) {
  if @saved_trials.all.has(trial.id) or @saved_trials.unreadable.has(trial.id) { return }
  @saved_trials.set(trial.id, trial)
}

pub fn add_walk(new: Walk) -> ignorable Bool {
  if @saved_walks.all.has(new.id) or @saved_walks.unreadable.has(new.id) { return false }
  @saved_walks.set(new.id, new)
  true
}

pub fn enter_mark(walk_id: Str, plot: Int, mark: Mark) {
  @saved_walks.change(walk_id, it => it.enter(plot, mark))
}

pub fn describe_walk(id: Str, date: time.Date, rater: Str, note: Str) {
  @saved_walks.change(id, it => it.describe(date, rater, note))
}

pub fn set_walk_aside(id: Str, is_set_aside: Bool) {
  @saved_walks.change(id, it => it.set_aside(is_set_aside))
}

// A walk that has ever had a score can't be discarded.
pub fn discard_walk(id: Str) -> Bool {
  is_blank = walk(id)?.is_blank() else false
  if is_blank { @saved_walks.remove(id) }
  is_blank
}

// A trial can only be discarded while all its walks could be.
pub fn discard_trial(id: Str) -> Bool {
  its_walks = walks_of(id)
  if not its_walks.all(it => it.is_blank()) { return false }
  for blank in its_walks { _ = discard_walk(blank.id) }
  @saved_trials.remove(id)
  true
}

// A trial holds no scores, so unlike a walk, it can be changed in any way.
pub fn change_trial(id: Str, change: fn(edit Trial)) { @saved_trials.change(id, change) }

pub fn add_drought(trial_id: Str, drought: Drought) -> Bool {
  var was_added = false
  change_trial(trial_id, it => was_added = it.add_drought(drought))
  was_added
}

pub fn open(id: Str) {
  @open_id = id
  _ = Storage.set(:local, "open trial", id)
}

pub type Arrival = added | extended | unchanged | differing

// Adds what a backup has and this browser lacks. It's none, and nothing is added, if the same trial
// is here with another layout.
pub fn take_in(file: Backup) -> List<Arrival>? {
  add_trial(file.trial)
  if trial(file.trial.id)?.field.plots != file.trial.field.plots { return none }
  file.walks.map(theirs => take_in_walk(theirs))
}

fn take_in_walk(theirs: Walk) -> Arrival {
  if add_walk(theirs) { return :added }
  var arrival = Arrival.differing
  @saved_walks.change(theirs.id, mine => {
    before = copy mine.marks
    if mine.trial_id == theirs.trial_id and mine.catch_up(theirs) {
      arrival = if mine.marks == before { :unchanged } else { :extended }
    }
  })

  if arrival is :differing { add_walk(spare_of(theirs)) }
  arrival
}
