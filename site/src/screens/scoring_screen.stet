// The screen that a rater carries round the field. It hides the grasses' names and the other walks'
// scores, which might sway them.
import icons { Icon }
import locale
import widgets/shortcuts { Command }
import ../book
import ../parts/today { today }
import ../rules/field { Plot }
import ../rules/route { Step, next_unmarked, place_of, resume_at, step_for, steps_along }
import ../rules/traits { Trait, quality }
import ../rules/trial { Trial }
import ../rules/walk { Mark, Score, Walk }
import ../showing
import ./keypad { Keypad }
import ./walk_map { WalkMap }

type Move = enter(Mark) | back | forward | refuse_zero

const commands: List<Command<Move>> =
  List.filled_by(9, at => score_command(Score(at + 1))) + other_commands

const other_commands: List<Command<Move>> = [
  Command { id: :enter(:skipped), label: "Skip", keys: "s" },
  Command { id: :back, label: "Back", keys: "left" },
  Command { id: :back, label: "Back", keys: "backspace" },
  Command { id: :forward, label: "Next", keys: "right" },
  Command { id: :refuse_zero, label: "Zero", keys: "0" },
]

fn score_command(score: Score) -> Command<Move> {
  Command { id: :enter(:scored(score)), label: "Score {score}", keys: "{score}" }
}

pub view ScoringScreen(trial: Trial, walk: Walk, first_plot: Int?, first_trait: Text?) {
  live trial_traits = trial.traits([walk])
  live walk_traits = @trial_traits.filter(trait => walk.has(trait.id))
  live shows_trait_name = @trial_traits.size > 1
  live steps = steps_along(trial.route.through(trial.field), @walk_traits)

  // `place` is the rater's position in `steps`. Another tab may change the walk's traits, after
  // which the same position would be another plot's, so it's the step that's kept. Both are none at
  // the end of the route.
  var kept_step: Step? = @steps.first_where(
    it => first_plot == it.plot.number() and it.trait.id == (first_trait else @walk_traits[0].id)
  ) else resume_at(@steps, walk).map(at => @steps[at])
  live place: Int? = if @kept_step is some(it) { place_of(it, @steps, walk) } else { none }
  var latest_news = ""
  var date_now = today()
  var listener = shortcuts.Listener()

  // The address may be for a walk of another trial, and Done should lead back to that one.
  task open_its_trial { showing.open_trial(trial.id) }

  fn move_to(new_place: Int?) { @kept_step = new_place.map(at => @steps[at]) }

  fn go_to(plot: Plot) {
    move_to(step_for(@steps, walk, plot.number()))
    Window.scroll_into_view("pad")
  }

  fn enter(mark: Mark) {
    at = @place else return
    Step { plot, trait } = @steps[at]
    book.enter_mark(walk.id, trait.id, plot.number(), mark)
    named = if @shows_trait_name { ", {trait.name}" } else { "" }
    move_on(at, "Plot {plot.number()}{named}: {mark.describe()}")
  }

  fn skip_plot() {
    at = @place else return
    number = @steps[at].plot.number()
    book.skip_plot(walk.id, number)
    move_on(at, "Plot {number}: skipped whatever had no mark")
  }

  fn move_on(from: Int, news: Str) {
    @date_now = today()
    @latest_news = news
    move_to(next_unmarked(@steps, book.walk(walk.id) else return, from + 1))
  }

  fn run(move: Move) {
    match move {
      :enter(mark) => enter(mark)
      :back => move_to(max((@place else @steps.size) - 1, 0))
      :forward => if @place is some(at) {
        move_to(if at + 1 < @steps.size { at + 1 } else { none })
      }
      :refuse_zero => {
        asked = @place.map(at => @steps[at].trait) else @walk_traits[0]
        lowest = if asked == quality { "Dead turf" } else { "The worst" }
        @latest_news =
          "There's no zero. {lowest} is a 1, and a plot that you can't judge is a skip."
      }
    }
  }

  // A key that's held down would otherwise score a whole row.
  <main
    class="scoring"
    on.keydown={
      if @listener.press(event, commands) is some(move) and not event.repeat { run(move) }
    }
  >
    <title>"{walk.rater}'s walk · Turf Plot Score Book"</title>
    <header>
      <hgroup>
        <h1>"{walk.rater}'s walk"</h1>
        <p>"{locale.date(walk.date)} · {trial.name}"</p>
      </hgroup>
      <a class="button" href="?view=walks">"Done"</a>
    </header>
    if walk.date != @date_now {
      <p class="alert warning">
        "This walk is from {locale.date(walk.date)}. For what you see today, start a new one."
      </p>
    }
    <section class="pad card" id="pad">
      if @place is some(at) {
        Step { plot, trait } = @steps[at]
        <Position
          plot={plot}
          is_first={at == 0}
          is_quality={trait == quality}
          history={walk.history(trait.id, plot.number())}
        />
        if @shows_trait_name {
          <TraitBanner trait={trait} color={@trial_traits.find(trait) else 0}/>
        }
        <Keypad
          chosen={@steps[at].mark(walk)}
          can_go_back={at > 0}
          can_skip_plot={@walk_traits.size > 1}
          on.mark={enter(value)}
          on.skip_plot={skip_plot()}
          on.back={run(:back)}
          on.forward={run(:forward)}
        />
      } else {
        <RouteEnd
          missed={Set.of(@steps.filter(it => it.mark(walk) is none).map(it => it.plot)).size}
          missed_as={if @walk_traits.size > 1 { "not finished" } else { "not reached" }}
          on.back={run(:back)}
          on.resume={move_to(next_unmarked(@steps, walk, 0))}
        />
      }
      <p id="news" class="muted" role="status">{@latest_news}</p>
    </section>
    <WalkMap
      field={trial.field}
      walk={walk}
      traits={@walk_traits}
      current={@place.map(at => @steps[at].plot)}
      on.choose={go_to(value)}
    />
  </main>
}

view Position(plot: Plot, is_first: Bool, is_quality: Bool, history: [Mark]) {
  <div class="position">
    <h2 id="plot" aria-live="polite"><small>"Plot "</small>"{plot.number()}"</h2>
    <p id="place">
      "Row {plot.row}, column {plot.column}"
      if history.is_empty() {
        <small>
          if is_first {
            "The start of the route"
          } else if is_quality {
            "1 is dead turf, and 9 is ideal"
          }
        </small>
      } else {
        <small class="warning">
          "Entered {history.map(it => it.describe()).join(", then ")}. A change is kept beside it."
        </small>
      }
    </p>
  </div>
}

// The trial's first few traits each have a color of their own, so that a change catches the eye.
view TraitBanner(trait: Trait, color: Int) {
  <div class="trait color-{color % 5}">
    <h2 id="trait" aria-live="polite">{trait.name}</h2>
    if trait != quality { <small>"1 is worst, and 9 is best"</small> }
  </div>
}

view RouteEnd(missed: Int, missed_as: Str, on.back, on.resume) {
  <div class="empty">
    <Icon name={icons.flag}/>
    <h2>
      if missed == 0 { "That's every plot" } else { "That's the end of the route" }
    </h2>
    <p>"To correct a plot, pick it on the map."</p>
    <div class="row">
      <button on.click={on.back()}>"Back"</button>
      if missed > 0 {
        <button class="primary" on.click={on.resume()}>
          "Go to the {missed.with_noun("plot", "plots")} {missed_as}"
        </button>
      } else {
        <a class="button primary" href="?">"See the standings"</a>
      }
    </div>
  </div>
}
