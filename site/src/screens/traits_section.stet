// The traits that a trial is scored for.
import widgets/toasts
import ../book
import ../rules/traits { Trait, quality }
import ../rules/walk { Walk }
import ../shelf

pub view TraitsSection(trial_id: Str, traits: [Trait], walks: [Walk]) {
  var name = ""
  var problem = ""

  fn add() {
    @problem = book.add_trait(trial_id, @name)?.message() else ""
    if @problem.is_empty() { @name = "" }
  }

  fn remove(trait: Trait) {
    if book.remove_trait(trial_id, trait.id) { return }
    reason = if shelf.can_read_all_walks() {
      "A walk has"
    } else {
      "A walk that can't be read may have"
    }

    toasts.show("{reason} {trait.name}, so it's kept.", kind: :warning)
  }

  <section>
    <h2>"Traits"</h2>
    <p class="muted">
      "Each is scored 1 to 9, and 9 is always best. A trait can't be renamed, and can only be removed "
      "while no walk has it."
    </p>
    <ul class="list" id="traits">
      for trait in traits {
        walked = walks.count(walk => walk.has(trait.id))
        <li>
          <div>{trait.name}<small>{walked.with_noun("walk", "walks")}</small></div>
          if trait != quality and walked == 0 {
            <button class="small" aria-label="Remove {trait.name}" on.click={remove(trait)}>
              "Remove"
            </button>
          }
        </li>
      }
    </ul>
    <form on.submit={add()}>
      <div class="row">
        <label>"New trait" <input placeholder="Density" value={edit @name}/></label>
        <button>"Add trait"</button>
      </div>
      if not @problem.is_empty() { <p class="danger" role="alert">{@problem}</p> }
    </form>
  </section>
}
