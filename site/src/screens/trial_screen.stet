// A trial's layout and settings.
import router
import unicode
import widgets/dialog
import widgets/toasts
import ../book
import ../parts/field_plan { FieldPlan }
import ../rules/route { Route }
import ../rules/traits { Trait }
import ../rules/trial { Hemisphere, Trial }
import ../rules/walk { Walk }
import ../shelf
import ./files_section { FilesSection }
import ./traits_section { TraitsSection }

pub view TrialScreen(trial: Trial, traits: [Trait], walks: [Walk]) {
  fn rename(name: Str) {
    if not name.is_blank() {
      book.change_trial(trial.id, it => it.name = unicode.trim(name))
    }
  }

  <header>
    <hgroup>
      <p class="eyebrow">"Trial"</p>
      <h1>{trial.name}</h1>
    </hgroup>
  </header>
  <FieldPlan field={trial.field}/>
  <FilesSection trial={trial} walks={walks}/>
  <TraitsSection trial_id={trial.id} traits={traits} walks={walks}/>
  <section>
    <h2>"Settings"</h2>
    <div class="columns">
      <label>"Trial's name" <input value={trial.name} on.change={rename(value)}/></label>
      <label>
        "Walking order"
        <select value={trial.route} on.change={book.change_trial(trial.id, it => it.route = value)}>
          for choice in Route.all { <option value={choice.name}>{choice.label}</option> }
        </select>
      </label>
      <label>
        "Hemisphere"
        <select
          value={trial.hemisphere}
          on.change={book.change_trial(trial.id, it => it.hemisphere = value)}
        >
          for choice in Hemisphere.all { <option value={choice.name}>{choice.label}</option> }
        </select>
      </label>
    </div>
    <details>
      <summary>"Rename a grass"</summary>
      <div class="names">
        for grass, name in trial.field.grasses key grass {
          <input
            aria-label="Name of {name}"
            value={name}
            on.change={rename_grass(trial, grass, value)}
          />
        }
      </div>
    </details>
    if walks.all(walk => walk.is_blank()) {
      <p><button on.click={delete(trial.id)}>"Delete this unscored trial"</button></p>
    }
  </section>
}

fn rename_grass(trial: Trial, grass: Size, name: Str) {
  var was_renamed = false
  book.change_trial(trial.id, it => was_renamed = it.field.rename(grass, unicode.trim(name)))
  if not was_renamed {
    toasts.show("Each grass needs a name of its own.", kind: :warning)
  }
}

action delete(id: Text) {
  skip if running

  if not await dialog.confirm(
    "Delete this trial and its layout?",
    accept: "Delete",
    is_destructive: true,
  ) {
    return
  }

  if book.discard_trial(id) {
    router.push("?")
  } else if not shelf.can_read_all_walks() {
    toasts.show("A walk that can't be read may be this trial's, so it's kept.", kind: :warning)
  } else {
    toasts.show("It has scores now, so it's kept.", kind: :warning)
  }
}
