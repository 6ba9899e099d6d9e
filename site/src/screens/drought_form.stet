import locale
import time
import widgets/dialog
import ../book
import ../rules/trial { Drought, Trial }

pub fn describe_drought(drought: Drought) -> Text {
  "{locale.date(drought.first_day, :month_and_day)} to {locale.date(drought.last_day)}"
}

pub view DroughtForm(trial: Trial, on.add: Drought, on.close) {
  var first_day: time.Date? = none
  var last_day: time.Date? = none
  var problem = ""

  fn save() {
    (some(first), some(last)) = (@first_day, @last_day) else {
      @problem = "Give both days."
      return
    }

    if last < first {
      @problem = "A drought can't end before it begins."
      return
    }

    drought = Drought { first_day: first, last_day: last }
    if book.add_drought(trial.id, drought) {
      on.add(drought)
    } else {
      @problem = "Another drought already covers some of those days."
    }
  }

  <dialog.Dialog aria-label="Record a drought" on.close={on.close()}>
    <form on.submit={save()}>
      <h2>"Record a drought"</h2>
      <label>"First dry day" <input type="date" value={edit @first_day}/></label>
      <label>"Last dry day" <input type="date" value={edit @last_day}/></label>
      if not @problem.is_empty() { <p class="danger" role="alert">{@problem}</p> }
      <footer>
        <button type="button" on.click={on.close()}>"Cancel"</button>
        <button class="primary">"Record"</button>
      </footer>
    </form>
  </dialog.Dialog>
}
