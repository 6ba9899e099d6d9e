// Asks who walked, when and for which traits, for a new walk or to put one right.
import locale
import text_search
import time
import unicode
import widgets/combobox
import widgets/dialog
import ../parts/today { today }
import ../rules/raters
import ../rules/traits { Trait }

// `traits` has the ids of those that were ticked.
pub data Details { rater: Text = "", date: time.Date, note: Text = "", traits: List<Text> }

// `scored` has the ids of the traits that have had a score on the walk, and so can't be unticked.
pub view WalkForm(
  title: Str,
  button: Str,
  initial: Details,
  known_raters: [Text],
  offered: [Trait],
  scored: [Text] = [],
  on.save: Details,
  on.close,
) {
  var rater = initial.rater
  var date: time.Date? = initial.date
  var note = initial.note

  // The boxes that haven't been clicked follow the walk, which another tab may change meanwhile. So
  // do those that have been clicked back.
  var clicked = Map<Text, Bool>()
  var problem = ""
  live has_choice = offered.size > 1
  live ticked = offered
    .map(it => it.id)
    .filter(
      id => not @has_choice or scored.has(id) or (@clicked.get(id) else initial.traits.has(id))
    )

  fn tick(id: Str, is_ticked: Bool) {
    @clicked[id] = is_ticked
    if is_ticked == initial.traits.has(id) { _ = @clicked.swap_remove(id) }
  }

  fn save() {
    name = unicode.trim(@rater)
    if name.is_empty() {
      @problem = "Say who is scoring, so that their lean can be allowed for."
      return
    }

    day = @date else {
      @problem = "Give the date of the walk."
      return
    }

    if day > today() {
      @problem = "{locale.date(day)} hasn't come yet."
      return
    }

    if @ticked.is_empty() {
      @problem = "Tick at least one trait to score."
      return
    }

    // Only what was typed here is tidied, so that a field that was left alone isn't a change.
    usual_spelling = known_raters.first_where(known => raters.is_same_name(known, name))
    on.save(Details {
      rater: if @rater == initial.rater { @rater } else { usual_spelling else name },
      date: day,
      note: if @note == initial.note { @note } else { unicode.trim(@note) },
      traits: @ticked,
    })
  }

  <dialog.Dialog aria-label={title} on.close={on.close()}>
    <form on.submit={save()}>
      <h2>{title}</h2>
      <label>
        "Rater"
        <combobox.Combobox
          text={@rater}
          options={known_raters.filter(name => text_search.contains(name, @rater))}
          on.input={@rater = value}
          on.pick={@rater = value}
        >
          view row(name) { {name} }
        </combobox.Combobox>
      </label>
      <label>"Date" <input type="date" value={edit @date}/></label>
      if @has_choice {
        <fieldset>
          <legend>"Traits to score"</legend>
          for trait in offered {
            <label>
              <input
                type="checkbox"
                checked={@ticked.has(trait.id)}
                disabled={scored.has(trait.id)}
                on.change={tick(trait.id, checked)}
              />
              {trait.name}
            </label>
          }
          if not scored.is_empty() {
            <small id="scored-traits">
              "A trait that has had a score on this walk can't be unticked, since scores are always kept."
            </small>
          }
        </fieldset>
      }
      <label>"Note" <input placeholder="Overcast, mown yesterday" value={edit @note}/></label>
      if not @problem.is_empty() { <p class="danger" role="alert">{@problem}</p> }
      <footer>
        <button type="button" on.click={on.close()}>"Cancel"</button>
        <button class="primary">{button}</button>
      </footer>
    </form>
  </dialog.Dialog>
}
