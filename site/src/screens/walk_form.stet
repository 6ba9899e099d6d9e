// Asks who walked and when, for a new walk or to put one right.
import locale
import text_search
import time
import unicode
import widgets/combobox
import widgets/dialog
import ../parts/today { today }
import ../rules/raters

pub data Details { rater: Text = "", date: time.Date, note: Text = "" }

pub view WalkForm(
  title: Str,
  button: Str,
  initial: Details,
  known_raters: [Text],
  on.save: Details,
  on.close,
) {
  var rater = initial.rater
  var date: time.Date? = initial.date
  var note = initial.note
  var problem = ""

  fn save() {
    name = unicode.trim(@rater)
    if name.is_empty() {
      @problem = "Say who is scoring, so that their lean can be allowed for."
      return
    }

    day = @date else {
      @problem = "Give the date of the walk."
      return
    }

    if day > today() {
      @problem = "{locale.date(day)} hasn't come yet."
      return
    }

    usual_spelling = known_raters.first_where(known => raters.is_same_name(known, name))
    on.save(Details { rater: usual_spelling else name, date: day, note: unicode.trim(@note) })
  }

  <dialog.Dialog aria-label={title} on.close={on.close()}>
    <form on.submit={save()}>
      <h2>{title}</h2>
      <label>
        "Rater"
        <combobox.Combobox
          text={@rater}
          options={known_raters.filter(name => text_search.contains(name, @rater))}
          on.input={@rater = value}
          on.pick={@rater = value}
        >
          view row(name) { {name} }
        </combobox.Combobox>
      </label>
      <label>"Date" <input type="date" value={edit @date}/></label>
      <label>"Note" <input placeholder="Overcast, mown yesterday" value={edit @note}/></label>
      if not @problem.is_empty() { <p class="danger" role="alert">{@problem}</p> }
      <footer>
        <button type="button" on.click={on.close()}>"Cancel"</button>
        <button class="primary">{button}</button>
      </footer>
    </form>
  </dialog.Dialog>
}
