// How far a walk has got, with a map of what each plot was given.
import ../shelf
import ../parts/field_map { FieldMap }
import ../rules/field { Field, Plot }
import ../rules/traits { quality }
import ../rules/walk { Mark, Walk }

// This includes the gap, and matches `.field-map` in style.css.
const narrowest_tile_pixels = 38

pub view WalkMap(field: Field, walk: Walk, current: Plot?, on.choose: Plot) {
  // Only the map scrolls, and only sideways, so that the keypad stays under the rater's thumb.
  task follow {
    restart on current

    plot = current else return
    Window.scroll("walk-map", max(plot.column - 5, 0) * narrowest_tile_pixels, 0)
  }

  <section class="overview">
    <Progress walk={walk} plots={field.plots.size}/>
    <FieldMap field={field} label="Go to a plot" id="walk-map">
      view tile(plot) {
        <Tile
          number={plot.number()}
          history={walk.history(quality.id, plot.number())}
          is_current={current == plot}
          on.choose={on.choose(plot)}
        />
      }
    </FieldMap>
    if walk.marks.any((_, marks) => marks.any((_, history) => history.size > 1)) {
      <p class="muted">"* Corrected. Pick the plot to see what was entered first."</p>
    }
    if not walk.note.is_empty() { <p class="muted">{walk.note}</p> }
  </section>
}

view Progress(walk: Walk, plots: Int) {
  live left = plots - walk.scored_count() - walk.skipped_count()

  <div class="progress">
    <p id="progress">
      "{walk.scored_count()} scored, {walk.skipped_count()} skipped, {@left} not reached"
    </p>
    if shelf.has_save_failed {
      <span class="status danger">"Not saved"</span>
    } else {
      <span class="status success">"Saved as you go"</span>
    }
    <progress aria-label="Plots reached" max={plots} value={plots - @left}></progress>
  </div>
}

view Tile(number: Int, history: [Mark], is_current: Bool, on.choose) {
  live mark = history.last()

  <button
    class="plain tile score-{@mark?.score() else 0}"
    class.skipped={@mark is some(:skipped)}
    aria-label="Plot {number}: {@mark.map(it => it.describe()) else "not reached"}"
    aria-current={is_current}
    on.click={on.choose()}
  >
    <small>"{number}"</small>
    <b>
      match @mark {
        some(:scored(score)) => "{score}"
        some(:skipped) => "–"
        none => ""
      }
      if history.size > 1 { "*" }
    </b>
  </button>
}
