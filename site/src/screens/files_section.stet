// Scores go from one device to another, or to a spreadsheet, as files.
import browser
import icons { Icon }
import json
import uploads { FileButton }
import widgets/toasts
import ../book { Arrival }
import ../intake
import ../keeping
import ../parts/download { download }
import ../rules/backup { Backup, read_backup }
import ../rules/spreadsheets { scores_csv }
import ../rules/trial { Trial }
import ../rules/walk { Walk }
import ../showing
import ./left_behind_lists { LeftBehindLists }

pub view FilesSection(trial: Trial, walks: [Walk]) {
  task check_keeping { keeping.check() }

  <section>
    <h2>"Files"</h2>
    <p class="muted">
      "Scores are kept in this browser only. Opening a backup from another device adds its walks to "
      "yours, and never replaces a score."
    </p>
    <p id="keeping" class="muted">
      if keeping.is_kept {
        "This browser has agreed to keep the scores. Save backups all the same, since a device can be lost "
        "and its data can be cleared by hand."
      } else {
        "This browser hasn't agreed to keep the scores, and may clear them when space is short or the page "
        "is long unvisited. Save backups often."
      }
    </p>
    <div class="row">
      <button
        on.click={download(json.encode(Backup { trial, walks: walks.list() }), trial.name, "json")}
      >
        <Icon name={icons.download}/>"Save a backup"
      </button>
      <FileButton
        accept=".json,application/json"
        on.files={for file in value { open_backup(file) }}
      >
        <Icon name={icons.upload}/>"Open a backup"
      </FileButton>
      <button on.click={download(scores_csv(trial, walks), trial.name, "csv")}>
        <Icon name={icons.sheet}/>"Export scores as CSV"
      </button>
    </div>
    <LeftBehindLists/>
  </section>
}

action open_backup(file: File) {
  queue if running

  text = await Files.read_text(file)
  found = read_backup(text else "")
    else return toasts.show("That file isn't a score book's backup.", kind: :error)
  match intake.take_in(found) {
    :taken(arrivals, left_behind) => {
      showing.open_trial(found.trial.id)
      keeping.ask()
      toasts.show(summary(arrivals), duration: 15s)
      left_behind_lists.show(
        Files.name(file),
        book.trial(found.trial.id)?.name else found.trial.name,
        left_behind,
      )
    }
    :other_layout =>
      toasts.show("That backup's layout doesn't match the trial that's here.", kind: :error)
    :unreadable_trial => toasts.show(
      "This browser's own copy of that trial can't be read, and is left as it is. Keep the backup, and open it in another browser.",
      kind: :error,
    )
  }
}

fn summary(arrivals: [Arrival]) -> Text {
  var text = "{arrivals.count(it => it is :added).with_noun("walk", "walks")} added, and {arrivals.count(it => it is :extended | :partly_taken)} brought up to date."
  differing = arrivals.count(it => it is :differing | :partly_taken)
  if differing > 0 {
    text.add(" {differing} differed from yours, so the file's version is kept too, set aside.")
  }

  text
}
