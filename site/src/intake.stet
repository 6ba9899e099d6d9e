// Opens a backup. All that it saves goes through book.stet.
import ./book { Arrival }
import ./rules/backup { Backup }
import ./rules/left_behind { Difference, differences }
import ./shelf

pub type Intake =
  | taken(arrivals: List<Arrival>, left_behind: List<Difference>)
  | other_layout
  | unreadable_trial

// Adds the traits, walks and marks that a backup has and this browser lacks, and says what's left
// behind.
pub fn take_in(file: Backup) -> Intake {
  // It's taken if its trial is here with the same layout, and only blamed if that's different.
  claim shelf.read_trial(file.trial.id) called
  claim (result is :taken(_, _))
    == (last shelf.read_trial(file.trial.id) returned :found(here)
      and here.field.plots == file.trial.field.plots)
  claim (result is :other_layout)
    == (last shelf.read_trial(file.trial.id) returned :found(here)
      and here.field.plots != file.trial.field.plots)

  book.add_trial(file.trial)
  book.change_trial(file.trial.id, here => {
    if here.field.plots != file.trial.field.plots { return }
    for name in file.trial.added_traits.names { _ = here.added_traits.add(name) }
  })

  saved = book.trial(file.trial.id) else return :unreadable_trial
  if saved.field.plots != file.trial.field.plots { return :other_layout }
  arrivals = file.walks.map(theirs => book.merge_walk(theirs))
  :taken(arrivals, differences(file, saved, book.walks_of(saved.id)))
}
