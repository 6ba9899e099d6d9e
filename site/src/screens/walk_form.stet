// Asks who walked and when, for a new walk or to put one right.
import locale
import text_search
import time
import unicode
import widgets/combobox
import widgets/dialog
import ../parts/today { today }
import ../rules/raters
import ../rules/traits { Trait, quality }

// `traits` has the ids of those that were ticked.
pub data Details { rater: Text = "", date: time.Date, note: Text = "", traits: List<Text> = [] }

// A walk's traits are fixed once it has started, so `offered` is only for a new one.
pub view WalkForm(
  title: Str,
  button: Str,
  initial: Details,
  known_raters: [Text],
  offered: [Trait] = [],
  on.save: Details,
  on.close,
) {
  var rater = initial.rater
  var date: time.Date? = initial.date
  var note = initial.note
  var ticked: List<Text> = [quality.id]
  var problem = ""
  live has_choice = offered.size > 1

  fn tick(trait: Trait, is_ticked: Bool) {
    @ticked.retain(id => id != trait.id)
    if is_ticked { @ticked.push(trait.id) }
  }

  fn save() {
    name = unicode.trim(@rater)
    if name.is_empty() {
      @problem = "Say who is scoring, so that their lean can be allowed for."
      return
    }

    day = @date else {
      @problem = "Give the date of the walk."
      return
    }

    if day > today() {
      @problem = "{locale.date(day)} hasn't come yet."
      return
    }

    chosen = offered.map(it => it.id).filter(id => not @has_choice or @ticked.has(id))
    if @has_choice and chosen.is_empty() {
      @problem = "Tick at least one trait to score."
      return
    }

    usual_spelling = known_raters.first_where(known => raters.is_same_name(known, name))
    on.save(Details {
      rater: usual_spelling else name,
      date: day,
      note: unicode.trim(@note),
      traits: chosen,
    })
  }

  <dialog.Dialog aria-label={title} on.close={on.close()}>
    <form on.submit={save()}>
      <h2>{title}</h2>
      <label>
        "Rater"
        <combobox.Combobox
          text={@rater}
          options={known_raters.filter(name => text_search.contains(name, @rater))}
          on.input={@rater = value}
          on.pick={@rater = value}
        >
          view row(name) { {name} }
        </combobox.Combobox>
      </label>
      <label>"Date" <input type="date" value={edit @date}/></label>
      if @has_choice {
        <fieldset>
          <legend>"Traits to score"</legend>
          for trait in offered {
            <label>
              <input
                type="checkbox"
                checked={@ticked.has(trait.id)}
                on.change={tick(trait, checked)}
              />
              {trait.name}
            </label>
          }
        </fieldset>
      }
      <label>"Note" <input placeholder="Overcast, mown yesterday" value={edit @note}/></label>
      if not @problem.is_empty() { <p class="danger" role="alert">{@problem}</p> }
      <footer>
        <button type="button" on.click={on.close()}>"Cancel"</button>
        <button class="primary">{button}</button>
      </footer>
    </form>
  </dialog.Dialog>
}
