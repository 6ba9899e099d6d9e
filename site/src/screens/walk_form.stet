// Asks who walked, when and for which traits, for a new walk or to put one right.
import locale
import text_search
import unicode
import widgets/combobox
import widgets/dialog
import ../parts/today { today }
import ../rules/traits { Trait }
import ../rules/walk_draft { Changes, Details, WalkDraft }

// `current` is the walk as it is by now, which another tab may change while the form is open.
pub view WalkForm(
  title: Str,
  button: Str,
  current: Details,
  known_raters: [Text],
  offered: [Trait],
  on.save: Changes,
  on.close,
) {
  var draft = WalkDraft.of(current)
  var problem = ""
  live changes = @draft.changes(current, offered, known_raters)
  live ticked = current.after(@changes).traits

  fn save() {
    if unicode.trim(@draft.rater).is_empty() {
      @problem = "Say who is scoring, so that their lean can be allowed for."
      return
    }

    day = @draft.date else {
      @problem = "Give the date of the walk."
      return
    }

    if day > today() {
      @problem = "{locale.date(day)} hasn't come yet."
      return
    }

    if @ticked.is_empty() {
      @problem = "Tick at least one trait to score."
      return
    }

    on.save(@changes)
  }

  <dialog.Dialog aria-label={title} on.close={on.close()}>
    <form on.submit={save()}>
      <h2>{title}</h2>
      <label>
        "Rater"
        <combobox.Combobox
          text={@draft.rater}
          options={known_raters.filter(name => text_search.contains(name, @draft.rater))}
          on.input={@draft.rater = value}
          on.pick={@draft.rater = value}
        >
          view row(name) { {name} }
        </combobox.Combobox>
      </label>
      <label>"Date" <input type="date" value={edit @draft.date}/></label>
      if offered.size > 1 {
        <fieldset>
          <legend>"Traits to score"</legend>
          for trait in offered {
            <label>
              <input
                type="checkbox"
                checked={@ticked.has(trait.id)}
                disabled={current.scored.has(trait.id)}
                on.change={@draft.tick(trait.id, checked, current)}
              />
              {trait.name}
            </label>
          }
          if not current.scored.is_empty() {
            <small id="scored-traits">
              "A trait that has had a score on this walk can't be unticked, since scores are always kept."
            </small>
          }
        </fieldset>
      }
      <label>"Note" <input placeholder="Overcast, mown yesterday" value={edit @draft.note}/></label>
      if not @problem.is_empty() { <p class="danger" role="alert">{@problem}</p> }
      <footer>
        <button type="button" on.click={on.close()}>"Cancel"</button>
        <button class="primary">{button}</button>
      </footer>
    </form>
  </dialog.Dialog>
}
