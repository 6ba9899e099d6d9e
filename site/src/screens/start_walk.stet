import icons { Icon }
import page
import router
import time
import ../book
import ../keeping
import ../parts/today { today }
import ../rules/raters
import ../rules/traits { quality }
import ../rules/walk { Walk }
import ../rules/walk_draft { Details }
import ../showing
import ./walk_form { WalkForm }

pub view StartWalk(trial_id: Str) {
  var asked_on: time.Date? = none

  fn start(details: Details) {
    id = page.uuid()
    book.add_walk(Walk(id, trial_id, details.traits, details.date, details.rater, details.note))
    @asked_on = none
    router.push("?walk={id}")
    keeping.ask()
  }

  <button class="primary" on.click={@asked_on = today()}>
    <Icon name={icons.footprints}/>"Start a walk"
  </button>
  if @asked_on is some(date) {
    blank = Details { date, traits: [quality.id] }
    <WalkForm
      title="A new walk"
      button="Start"
      current={blank}
      known_raters={raters.names_of(showing.walks.map(walk => walk.rater))}
      offered={showing.traits}
      on.save={start(blank.after(value))}
      on.close={@asked_on = none}
    />
  }
}
