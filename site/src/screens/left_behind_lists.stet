// What each backup that was opened left behind, for the breeder to put right by hand.
import locale
import router
import ../rules/left_behind { Difference, Visit }

data Notice { file_name: Text, trial_name: Text, differences: List<Difference> }

// It isn't a view's var, since opening another trial's backup starts the screen's views afresh.
var notices: List<Notice> = []

live is_on_screen = router.query("view") == "trial"

task forget_on_leaving {
  restart on @is_on_screen

  if not @is_on_screen { @notices = [] }
}

pub fn show(file_name: Str, trial_name: Str, differences: List<Difference>) {
  notice = Notice { file_name, trial_name, differences }
  if not differences.is_empty() and not @notices.has(notice) { @notices.push(notice) }
}

pub view LeftBehindLists() {
  <div id="left-behind" class="stack" aria-live="polite">
    for at, notice in @notices key at {
      <div class="alert warning">
        <div class="stack">
          <p>
            <strong>"Not taken over from {notice.file_name}."</strong>
            " {notice.trial_name} keeps what it had here, so put right by hand any of these that you want."
          </p>
          <ul>
            for line, difference in notice.differences key line { <li>{describe(difference)}</li> }
          </ul>
          <p>
            <button class="small" on.click={@notices.retain(other => other != notice)}>
              "Dismiss"
            </button>
          </p>
        </div>
      </div>
    }
  </div>
}

fn describe(difference: Difference) -> Text {
  match difference {
    :drought(it) => "The drought of {locale.date(it.first_day)} to {locale.date(it.last_day)} is in the backup, and isn't here."
    :plot_set_aside(number) => "Plot {number} is set aside in the backup, and counts here."
    :walk_set_aside(here) => "{walk_name(here)} is set aside in the backup, and counts here."
    :other_visit(here, in_backup) =>
      "{walk_name(here)} here is {walk_name(in_backup)} in the backup."
  }
}

fn walk_name(visit: Visit) -> Text { "{visit.rater}'s walk of {locale.date(visit.date)}" }
