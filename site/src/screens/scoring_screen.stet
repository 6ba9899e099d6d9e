// The screen that a rater carries round the field. It hides the grasses' names and the other walks'
// scores, which might sway them.
import icons { Icon }
import locale
import widgets/shortcuts { Command }
import ../book
import ../parts/field_map { FieldMap }
import ../parts/today { today }
import ../rules/field { Plot }
import ../rules/route { next_unmarked, resume_at }
import ../rules/trial { Trial }
import ../rules/walk { Mark, Score, Walk }
import ./keypad { Keypad }

// This includes the gap, and matches `.field-map` in style.css.
const narrowest_tile_pixels = 38

type Move = enter(Mark) | back | forward | refuse_zero

const commands: List<Command<Move>> = List.filled_by(9, at => Command {
  id: Move.enter(:scored(Score(at + 1))),
  label: "Score",
  keys: "{at + 1}",
})
  + [
    Command { id: Move.enter(:skipped), label: "Skip", keys: "s" },
    Command { id: Move.back, label: "Back", keys: "left" },
    Command { id: Move.back, label: "Back", keys: "backspace" },
    Command { id: Move.forward, label: "Next", keys: "right" },
    Command { id: Move.refuse_zero, label: "Zero", keys: "0" },
  ]

pub view ScoringScreen(trial: Trial, walk: Walk, first_plot: Int?) {
  live steps = trial.route.through(trial.field)

  // This is none at the end of the route.
  var step: Int? =
    @steps.find_where(plot => first_plot == plot.number()) else resume_at(@steps, walk)
  var latest_news = ""
  var date_now = today()
  var listener = shortcuts.Listener()

  // The address may be for a walk of another trial, and Done should lead back to that one.
  task open_its_trial { book.open(trial.id) }

  // Only the map scrolls, and only sideways, so that the keypad stays under the rater's thumb.
  task follow_on_map {
    restart on @step

    plot = @steps[@step else return]
    Window.scroll("walk-map", max(plot.column - 5, 0) * narrowest_tile_pixels, 0)
  }

  fn go_to(plot: Plot) {
    @step = @steps.find(plot)
    Window.scroll_into_view("pad")
  }

  fn enter(mark: Mark) {
    at = @step else return
    number = @steps[at].number()
    book.enter_mark(walk.id, number, mark)
    @date_now = today()
    @latest_news = "Plot {number}: {mark.describe()}"
    @step = next_unmarked(@steps, book.walk(walk.id) else return, at + 1)
  }

  fn run(move: Move) {
    match move {
      :enter(mark) => enter(mark)
      :back => @step = max((@step else @steps.size) - 1, 0)
      :forward => if @step is some(at) {
        @step = if at + 1 < @steps.size { at + 1 } else { none }
      }
      :refuse_zero => @latest_news =
        "There's no zero. Dead turf is a 1, and a plot that you can't judge is a skip."
    }
  }

  // A key that's held down would otherwise score a whole row.
  <main
    class="scoring"
    on.keydown={
      if @listener.press(event, commands) is some(move) and not event.repeat { run(move) }
    }
  >
    <title>"{walk.rater}'s walk · Turf Plot Score Book"</title>
    <header>
      <hgroup>
        <h1>"{walk.rater}'s walk"</h1>
        <p>"{locale.date(walk.date)} · {trial.name}"</p>
      </hgroup>
      <a class="button" href="?view=walks">"Done"</a>
    </header>
    if walk.date != @date_now {
      <p class="alert warning">
        "This walk is from {locale.date(walk.date)}. For what you see today, start a new one."
      </p>
    }
    <section class="pad card" id="pad">
      if @step is some(at) {
        <Position
          plot={@steps[at]}
          previous={@steps.get(at - 1)}
          history={walk.history(@steps[at].number())}
        />
        <Keypad
          chosen={walk.mark(@steps[at].number())}
          can_go_back={at > 0}
          on.mark={enter(value)}
          on.back={run(:back)}
          on.forward={run(:forward)}
        />
      } else {
        <RouteEnd
          missed={@steps.count(plot => walk.mark(plot.number()) is none)}
          on.back={run(:back)}
          on.resume={@step = next_unmarked(@steps, walk, 0)}
        />
      }
      <p id="news" class="muted" role="status">{@latest_news}</p>
    </section>
    <section class="overview">
      <Progress walk={walk} plots={@steps.size}/>
      <FieldMap field={trial.field} label="Go to a plot" id="walk-map">
        view tile(plot) {
          <Tile
            number={plot.number()}
            history={walk.history(plot.number())}
            is_current={@step is some(at) and @steps[at] == plot}
            on.choose={go_to(plot)}
          />
        }
      </FieldMap>
      if walk.marks.any((_, history) => history.size > 1) {
        <p class="muted">"* Corrected. Pick the plot to see what was entered first."</p>
      }
      if not walk.note.is_empty() { <p class="muted">{walk.note}</p> }
    </section>
  </main>
}

view Position(plot: Plot, previous: Plot?, history: [Mark]) {
  <div class="position">
    <h2 id="plot" aria-live="polite"><small>"Plot "</small>"{plot.number()}"</h2>
    <p id="place">
      "Row {plot.row}, column {plot.column}"
      if history.is_empty() {
        <small>
          if previous is none { "The start of the route" } else { "1 is dead turf, and 9 is ideal" }
        </small>
      } else {
        <small class="warning">
          "Entered {history.map(it => it.describe()).join(", then ")}. A change is kept beside it."
        </small>
      }
    </p>
  </div>
}

view RouteEnd(missed: Int, on.back, on.resume) {
  <div class="empty">
    <Icon name={icons.flag}/>
    <h2>
      if missed == 0 { "That's every plot" } else { "That's the end of the route" }
    </h2>
    <p>"To correct a plot, pick it on the map."</p>
    <div class="row">
      <button on.click={on.back()}>"Back"</button>
      if missed > 0 {
        <button class="primary" on.click={on.resume()}>
          "Go to the {missed.with_noun("plot", "plots")} not reached"
        </button>
      } else {
        <a class="button primary" href="?">"See the standings"</a>
      }
    </div>
  </div>
}

view Progress(walk: Walk, plots: Int) {
  live left = plots - walk.scored_count() - walk.skipped_count()

  <div class="progress">
    <p id="progress">
      "{walk.scored_count()} scored, {walk.skipped_count()} skipped, {@left} not reached"
    </p>
    if book.has_save_failed {
      <span class="status danger">"Not saved"</span>
    } else {
      <span class="status success">"Saved as you go"</span>
    }
    <progress aria-label="Plots reached" max={plots} value={plots - @left}></progress>
  </div>
}

view Tile(number: Int, history: [Mark], is_current: Bool, on.choose) {
  live mark = history.last()

  <button
    class="plain tile score-{@mark?.score() else 0}"
    class.skipped={@mark is some(:skipped)}
    aria-label="Plot {number}: {@mark.map(it => it.describe()) else "not reached"}"
    aria-current={is_current}
    on.click={on.choose()}
  >
    <small>"{number}"</small>
    <b>
      match @mark {
        some(:scored(score)) => "{score}"
        some(:skipped) => "–"
        none => ""
      }
      if history.size > 1 { "*" }
    </b>
  </button>
}
