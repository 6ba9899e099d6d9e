// The screen that a rater carries round the field. It hides the grasses' names and the other walks'
// scores, which might sway them.
import icons { Icon }
import locale
import widgets/shortcuts { Command }
import ../book
import ../parts/today { today }
import ../rules/field { Plot }
import ../rules/route { next_unmarked, resume_at }
import ../rules/trial { Trial }
import ../rules/traits { quality }
import ../rules/walk { Mark, Score, Walk }
import ./keypad { Keypad }
import ./walk_map { WalkMap }

type Move = enter(Mark) | back | forward | refuse_zero

const commands: List<Command<Move>> =
  List.filled_by(9, at => score_command(Score(at + 1))) + other_commands

const other_commands: List<Command<Move>> = [
  Command { id: :enter(:skipped), label: "Skip", keys: "s" },
  Command { id: :back, label: "Back", keys: "left" },
  Command { id: :back, label: "Back", keys: "backspace" },
  Command { id: :forward, label: "Next", keys: "right" },
  Command { id: :refuse_zero, label: "Zero", keys: "0" },
]

fn score_command(score: Score) -> Command<Move> {
  Command { id: :enter(:scored(score)), label: "Score {score}", keys: "{score}" }
}

pub view ScoringScreen(trial: Trial, walk: Walk, first_plot: Int?) {
  live steps = trial.route.through(trial.field)

  // This is none at the end of the route.
  var step: Int? =
    @steps.find_where(plot => first_plot == plot.number()) else resume_at(@steps, walk)
  var latest_news = ""
  var date_now = today()
  var listener = shortcuts.Listener()

  // The address may be for a walk of another trial, and Done should lead back to that one.
  task open_its_trial { book.open(trial.id) }

  fn go_to(plot: Plot) {
    @step = @steps.find(plot)
    Window.scroll_into_view("pad")
  }

  fn enter(mark: Mark) {
    at = @step else return
    number = @steps[at].number()
    book.enter_mark(walk.id, quality.id, number, mark)
    @date_now = today()
    @latest_news = "Plot {number}: {mark.describe()}"
    @step = next_unmarked(@steps, book.walk(walk.id) else return, at + 1)
  }

  fn run(move: Move) {
    match move {
      :enter(mark) => enter(mark)
      :back => @step = max((@step else @steps.size) - 1, 0)
      :forward => if @step is some(at) {
        @step = if at + 1 < @steps.size { at + 1 } else { none }
      }
      :refuse_zero => @latest_news =
        "There's no zero. Dead turf is a 1, and a plot that you can't judge is a skip."
    }
  }

  // A key that's held down would otherwise score a whole row.
  <main
    class="scoring"
    on.keydown={
      if @listener.press(event, commands) is some(move) and not event.repeat { run(move) }
    }
  >
    <title>"{walk.rater}'s walk · Turf Plot Score Book"</title>
    <header>
      <hgroup>
        <h1>"{walk.rater}'s walk"</h1>
        <p>"{locale.date(walk.date)} · {trial.name}"</p>
      </hgroup>
      <a class="button" href="?view=walks">"Done"</a>
    </header>
    if walk.date != @date_now {
      <p class="alert warning">
        "This walk is from {locale.date(walk.date)}. For what you see today, start a new one."
      </p>
    }
    <section class="pad card" id="pad">
      if @step is some(at) {
        <Position
          plot={@steps[at]}
          is_first={at == 0}
          history={walk.history(quality.id, @steps[at].number())}
        />
        <Keypad
          chosen={walk.mark(quality.id, @steps[at].number())}
          can_go_back={at > 0}
          on.mark={enter(value)}
          on.back={run(:back)}
          on.forward={run(:forward)}
        />
      } else {
        <RouteEnd
          missed={@steps.count(plot => walk.mark(quality.id, plot.number()) is none)}
          on.back={run(:back)}
          on.resume={@step = next_unmarked(@steps, walk, 0)}
        />
      }
      <p id="news" class="muted" role="status">{@latest_news}</p>
    </section>
    <WalkMap
      field={trial.field}
      walk={walk}
      current={@step.map(at => @steps[at])}
      on.choose={go_to(value)}
    />
  </main>
}

view Position(plot: Plot, is_first: Bool, history: [Mark]) {
  <div class="position">
    <h2 id="plot" aria-live="polite"><small>"Plot "</small>"{plot.number()}"</h2>
    <p id="place">
      "Row {plot.row}, column {plot.column}"
      if history.is_empty() {
        <small>
          if is_first { "The start of the route" } else { "1 is dead turf, and 9 is ideal" }
        </small>
      } else {
        <small class="warning">
          "Entered {history.map(it => it.describe()).join(", then ")}. A change is kept beside it."
        </small>
      }
    </p>
  </div>
}

view RouteEnd(missed: Int, on.back, on.resume) {
  <div class="empty">
    <Icon name={icons.flag}/>
    <h2>
      if missed == 0 { "That's every plot" } else { "That's the end of the route" }
    </h2>
    <p>"To correct a plot, pick it on the map."</p>
    <div class="row">
      <button on.click={on.back()}>"Back"</button>
      if missed > 0 {
        <button class="primary" on.click={on.resume()}>
          "Go to the {missed.with_noun("plot", "plots")} not reached"
        </button>
      } else {
        <a class="button primary" href="?">"See the standings"</a>
      }
    </div>
  </div>
}
