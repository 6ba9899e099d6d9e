// Reads, writes and erases this browser's records. package.stet lets no other file save anything.
// It decides nothing, so a new kind of change belongs in book.stet, and not here.
import browser
import storage
import ./overwrites
import ./rules/trial { Trial }
import ./rules/walk { Walk }

// Each walk is a record of its own, so that saving one can't disturb another.
live saved_trials = storage.records<Trial>("trials")
live saved_walks = storage.records<Walk>("walks", on.outside_change: overwrites.restore_scores())

pub live is_loading = @saved_trials.is_loading or @saved_walks.is_loading
pub live has_save_failed = @saved_trials.has_failed or @saved_walks.has_failed
pub live unreadable_count = @saved_trials.unreadable.size + @saved_walks.unreadable.size

// Whether the browser has handed over its records. Until it has, any write might land on one.
pub fn has_records() -> Bool {
  not @is_loading and not @saved_trials.is_unavailable and not @saved_walks.is_unavailable
}

// What's saved under an id. It's `unknown` if it hasn't loaded yet, or can't be read.
pub type Saved<T> = found(T) | missing | unknown

pub fn trials() -> List<Trial> { @saved_trials.all.values() }

pub fn walks() -> List<Walk> { @saved_walks.all.values() }

// Whether `walks` has every walk that's saved.
pub fn can_read_all_walks() -> Bool { has_records() and @saved_walks.unreadable.is_empty() }

pub fn read_trial(id: Str) -> Saved<Trial> {
  if @saved_trials.all.get(id) is some(trial) { return :found(trial) }
  if not has_records() or @saved_trials.unreadable.has(id) { :unknown } else { :missing }
}

pub fn read_walk(id: Str) -> Saved<Walk> {
  if @saved_walks.all.get(id) is some(walk) { return :found(walk) }
  if not has_records() or @saved_walks.unreadable.has(id) { :unknown } else { :missing }
}

pub fn write_trial(id: Str, take trial: Trial) { @saved_trials.set(id, trial) }

pub fn write_walk(id: Str, take walk: Walk) { @saved_walks.set(id, walk) }

pub fn erase_trial(id: Str) { @saved_trials.remove(id) }

pub fn erase_walk(id: Str) { @saved_walks.remove(id) }

pub fn read_open_id() -> Text? { Storage.get(:local, "open trial") }

pub fn write_open_id(id: Str) { _ = Storage.set(:local, "open trial", id) }

pub fn read_shown_trait() -> Text? { Storage.get(:local, "shown trait") }

pub fn write_shown_trait(id: Str) { _ = Storage.set(:local, "shown trait", id) }

pub fn read_draft() -> Text? { Storage.get(:local, "new trial") }

pub fn write_draft(text: Str?) { _ = Storage.set(:local, "new trial", text) }

// Whether the browser has agreed to keep the site's data. If it can't say, it hasn't.
pub fn is_persisted() -> Bool {
  if not has_storage_method("persisted") { return false }
  await navigator.storage.persisted() catch _ { false }
}

pub fn persist() -> Bool {
  if not has_storage_method("persist") { return false }
  await navigator.storage.persist() catch _ { false }
}

// A page that isn't served securely has no `navigator.storage`.
fn has_storage_method(name: Literal) -> Bool {
  navigator.supports("storage") and navigator.storage.supports(name)
}
