// How far a walk has got, with a map of what each plot was given.
import locale
import ../shelf
import ../parts/field_map { FieldMap }
import ../rules/field { Field, Plot }
import ../rules/traits { Trait }
import ../rules/walk { Mark, Walk }

// This includes the gap, and matches `.field-map` in style.css.
const narrowest_tile_pixels = 38

pub view WalkMap(field: Field, walk: Walk, traits: [Trait], current: Plot?, on.choose: Plot) {
  // Only the map scrolls, and only sideways, so that the keypad stays under the rater's thumb.
  task follow {
    restart on current

    plot = current else return
    Window.scroll("walk-map", max(plot.column - 5, 0) * narrowest_tile_pixels, 0)
  }

  <section class="overview">
    <Progress walk={walk} steps={field.plots.size * traits.size}/>
    if traits.size > 1 {
      <p class="muted">"From the top, each plot shows {locale.list(traits.map(it => it.name))}."</p>
    }
    <FieldMap field={field} label="Go to a plot" id="walk-map">
      view tile(plot) {
        <Tile
          number={plot.number()}
          traits={traits}
          histories={traits.map(trait => walk.history(trait.id, plot.number()).list())}
          is_current={current == plot}
          on.choose={on.choose(plot)}
        />
      }
    </FieldMap>
    if walk.marks.any((_, marks) => marks.any((_, history) => history.size > 1)) {
      <p class="muted">"* Corrected. Pick the plot to see what was entered first."</p>
    }
    if not walk.note.is_empty() { <p class="muted">{walk.note}</p> }
  </section>
}

view Progress(walk: Walk, steps: Int) {
  live left = steps - walk.scored_count() - walk.skipped_count()

  <div class="progress">
    <p id="progress">
      "{walk.scored_count()} scored, {walk.skipped_count()} skipped, {@left} not reached"
    </p>
    if shelf.has_save_failed {
      <span class="status danger">"Not saved"</span>
    } else {
      <span class="status success">"Saved as you go"</span>
    }
    <progress aria-label="Plots reached" max={steps} value={steps - @left}></progress>
  </div>
}

// With one trait, the whole tile takes its mark's color. With more, each has a line of its own.
view Tile(number: Int, traits: [Trait], histories: List<List<Mark>>, is_current: Bool, on.choose) {
  live only_mark = if histories is [only] { only.last() } else { none }

  <button
    class="plain tile score-{@only_mark?.score() else 0}"
    class.skipped={@only_mark is some(:skipped)}
    aria-label="Plot {number}: {describe(traits, histories)}"
    aria-current={is_current}
    on.click={on.choose()}
  >
    <small>"{number}"</small>
    for at, history in histories key at {
      <b class="score-{history.last()?.score() else 0}">
        match history.last() {
          some(:scored(score)) => "{score}"
          some(:skipped) => "–"
          none => ""
        }
        if history.size > 1 { "*" }
      </b>
    }
  </button>
}

fn describe(traits: [Trait], histories: [List<Mark>]) -> Text {
  marks = histories.map(history => history.last()?.describe() else "not reached")
  if marks is [only] { return only }
  List.filled_by(marks.size, at => "{traits[at].name} {marks[at]}").join(", ")
}
