// The log of every walk, and the ways to put one right.
import fields
import icons { Icon }
import locale
import time
import extra/data_table { DataTable, column }
import widgets/menus { Menu, MenuItem }
import widgets/toasts
import ../book
import ../rules/raters
import ../rules/traits { Trait }
import ../rules/trial { Trial }
import ../rules/walk { Walk }
import ../rules/walk_draft { Changes, Details }
import ./walk_form { WalkForm }

data Row {
  id: Text,
  date: time.Date,
  rater: Text,
  traits: Text,
  scored: Int,
  skipped: Int,
  status: Text,
  note: Text,
}

pub Row is fields.Fields

pub view WalksScreen(trial: Trial, traits: [Trait], walks: [Walk]) {
  // The id of the walk whose form is open.
  var editing: Text? = none
  live people = raters.names_of(walks.map(walk => walk.rater))
  live columns = [
    column("date", "Date", cell_class: "card-top"),
    column("rater", "Rater", filter: true),
    column("traits", "Traits", cell_class: "wrap"),
    column("scored", "Scored"),
    column("skipped", "Skipped"),
    column("status", "Status", filter: true),
    column("note", "Note", cell_class: "wrap"),
    data_table.actions_column("Actions"),
  ].filter(it => it.field != "traits" or traits.size > 1)
  live table = data_table.table(
    walks.map(walk => row_for(trial, traits, walk)),
    row => row.id,
    @columns,
    default_sort: "-date",
  )

  fn save(id: Str, changes: Changes) {
    book.amend_walk(id, changes)
    @editing = none
  }

  <header>
    <hgroup>
      <p class="eyebrow">"Walks"</p>
      <h1>
        "{walks.size.with_noun("walk", "walks")} by {@people.size.with_noun("rater", "raters")}"
      </h1>
      <p>
        "Open a walk to see its scores or carry on. One that went wrong can be set aside, and stays in the book."
      </p>
    </hgroup>
  </header>
  <DataTable table={@table} label="Walks" id="walks" empty="Nobody has walked this trial yet.">
    view cell(row, field) {
      match field {
        "date" => <a href="?walk={row.id}">{locale.date(row.date)}</a>
        "status" => <span class="badge" class.success={row.status == complete}>{row.status}</span>
        "actions" => if book.walk(row.id) is some(walk) {
          <Actions
            walk={walk}
            has_trait_choice={traits.size > 1}
            on.change_details={@editing = walk.id}
          />
        }
        else => "{@table.cell_text(row, field)}"
      }
    }
  </DataTable>
  if @editing is some(id) and book.walk(id) is some(walk) {
    <WalkForm
      title="This walk's details"
      button="Save"
      current={Details.of(walk)}
      known_raters={raters.names_of(
        walks.filter(other => other.id != walk.id).map(other => other.rater)
      )}
      offered={traits}
      on.save={save(id, value)}
      on.close={@editing = none}
    />
  }
}

const complete = "Complete"

fn row_for(trial: Trial, traits: [Trait], walk: Walk) -> Row {
  (scored, skipped) = (walk.scored_count(), walk.skipped_count())
  names = traits.filter(it => walk.has(it.id)).map(it => it.name)
  status = if walk.is_set_aside {
    "Set aside"
  } else if scored + skipped < trial.field.plots.size * names.size {
    "Partial"
  } else {
    complete
  }

  Row {
    id: walk.id,
    date: walk.date,
    rater: walk.rater,
    traits: names.join(", "),
    scored,
    skipped,
    status,
    note: walk.note,
  }
}

view Actions(walk: Walk, has_trait_choice: Bool, on.change_details) {
  <Menu class="ghost icon small" aria-label="Actions for {walk.rater} on {locale.date(walk.date)}">
    view label() { <Icon name={icons.ellipsis}/> }
    <MenuItem on.click={on.change_details()}>
      if has_trait_choice {
        "Change the rater, date, traits or note"
      } else {
        "Change the rater, date or note"
      }
    </MenuItem>
    <MenuItem on.click={book.set_walk_aside(walk.id, not walk.is_set_aside)}>
      if walk.is_set_aside { "Count it again" } else { "Set it aside" }
    </MenuItem>
    if walk.is_blank() {
      <MenuItem
        on.click={if book.discard_walk(walk.id) { toasts.show("The empty walk was discarded.") }}
      >
        "Discard this empty walk"
      </MenuItem>
    }
  </Menu>
}
