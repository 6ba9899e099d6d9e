// The droughts that a trial has been through, and how each grass recovered.
import icons { Icon }
import locale
import widgets/toasts
import ../book
import ../parts/line_chart { Dot, Line, LineChart }
import ../parts/timeline { Timeline }
import ../rules/drought/best { best_of }
import ../rules/drought/calendar { days_either_side }
import ../rules/drought/comeback { relapse }
import ../rules/drought/figures { leeway }
import ../rules/drought/readings { lowest_score }
import ../rules/drought/recovery { Recovery, Study }
import ../rules/sheet { Sheet }
import ../rules/standings { min_scores, min_walks }
import ../rules/traits { Trait, quality }
import ../rules/trial { Drought, Trial }
import ../rules/walk { least_alive }
import ./drought_form { DroughtForm, describe_drought }
import ./recovery_table { RecoveryTable }
import ./trait_choice { ShownTrait }

pub view DroughtScreen(trial: Trial, trait: Trait, sheets: [Sheet]) {
  var chosen: Drought? = none
  var is_adding = false
  live drought = trial.droughts.first_where(it => it == @chosen) else trial.droughts.last()
  live study = @drought.map(it => Study.of(trial, sheets, it))

  <header>
    <hgroup>
      <p class="eyebrow">"Drought"<ShownTrait/></p>
      <h1>{headline(trial, @study)}</h1>
      <p>
        "Each grass is followed from {days_either_side} days before a drought to {days_either_side} days "
        "after it. One whose last reading is under {least_alive} is never the best. Of the rest, the best has the "
        "highest After, if that's {least_alive} or more. The raters' leans are taken out, but a change of season "
        "isn't. Turf that got only 1s stays "
        if trait == quality { "dead" } else { "at {lowest_score}" }
        " however strict the rater."
      </p>
    </hgroup>
    <button on.click={@is_adding = true}><Icon name={icons.plus}/>"Record a drought"</button>
  </header>
  if @drought is some(shown) and @study is some(found) {
    <div class="row">
      <div class="segmented" role="group" aria-label="Droughts">
        for each in trial.droughts key each.first_day {
          <button aria-pressed={each == shown} on.click={@chosen = each}>
            {describe_drought(each)}
          </button>
        }
      </div>
      <button class="ghost small" on.click={forget(trial.id, shown)}>"Forget this drought"</button>
    </div>
    <Findings key={shown.first_day} trial={trial} trait={trait} drought={shown} study={found}/>
  }
  if @is_adding {
    <DroughtForm
      trial={trial}
      on.add={(@chosen, @is_adding) = (value, false)}
      on.close={@is_adding = false}
    />
  }
}

action forget(trial_id: Text, drought: Drought) {
  overlap if running

  book.change_trial(trial_id, it => it.droughts.retain(other => other != drought))
  if await toasts.show_with_button("The drought was forgotten. No scores were touched.", "Undo") {
    if not book.add_drought(trial_id, drought) {
      toasts.show("Another drought now covers those days.", kind: :warning)
    }
  }
}

fn headline(trial: Trial, study: Study?) -> Text {
  found = study else return "No drought has been recorded"
  names = best_of(found.recoveries).map(it => trial.field.grasses[it.grass])
  if found.recoveries.all(it => it.after is none) {
    "Too few walks to judge this drought yet"
  } else if names.is_empty() {
    "No grass came through the drought"
  } else if names.size > 3 {
    "{names.size} grasses came out of the drought equally well"
  } else {
    "{locale.list(names)} came out of the drought best"
  }
}

view Findings(trial: Trial, trait: Trait, drought: Drought, study: Study) {
  live dates = study.recoveries.flat_map(it => it.readings.map(reading => reading.date))

  if not study.uncorrected.is_empty() {
    <p class="alert warning">
      "There's no lean yet for {locale.list(study.uncorrected)}, so those scores count as given, and a "
      "rise or fall that all the grasses share may only be the rater. Have them walk in the same week as "
      "the trial's other raters."
    </p>
  }
  if not @dates.is_empty()
      and Timeline.over(@dates + [drought.first_day, drought.last_day]) is some(span) {
    <LineChart
      label="Each grass's score around the drought"
      lines={study.recoveries.map(it => line_for(trial, it, span))}
      ticks={span.ticks()}
      droughts={span.bands([drought])}
      picked_first={study.extremes()}
    />
  }
  <section>
    <h2>"Before, during and after"</h2>
    <p class="muted">
      "Each figure is a typical score for its period, for which a grass needs {min_scores} scores over {min_walks} "
      "linked walks. A dash means that it has too few, or that the figure would be more than {leeway} outside its "
      "own readings in that period, as skips can make it. A period of nothing but 1s keeps its figure. "
      "Days are counted from the drought's end. A grass whose Before is under {least_alive} "
      if trait == quality { "was dead before it." } else { "has no day of recovery." }
      " One that came back fell again if its last reading is {relapse} or more below "
      "its Before, or is {lowest_score} or lower."
    </p>
    if not study.recoveries.is_empty() {
      <RecoveryTable trial={trial} trait={trait} recoveries={study.recoveries}/>
    }
  </section>
}

fn line_for(trial: Trial, recovery: Recovery, span: Timeline) -> Line {
  name = trial.field.grasses[recovery.grass]
  dots = recovery.readings.map(it => some(Dot {
    x: span.x(it.date),
    value: it.score,
    tip: "{name} on {locale.date(it.date)} ({it.rater}): {it.score}",
  }))

  Line { id: recovery.grass, name, dots }
}
