// A line for each grass or plot, of which a few are picked out in color. Only the lines are SVG, so
// that the words and dots keep their size on any screen.
import ../rules/points { Points, signed }
import ./arrow_keys { place_after }
import ./scale { Scale }

// `x` is in percent of the chart's width.
pub data Dot { x: F64, value: Points, tip: Text }

// The line breaks wherever a dot is missing.
pub data Line { key id: Int, name: Text, dots: List<Dot?> }

pub data Tick { x: F64, label: Text }
pub data Band { from: F64, to: F64 }

const colors = 8

// A chart of leads has signs on its axis, and a rule for the middle grass.
pub view LineChart(
  label: Str,
  lines: [Line],
  ticks: [Tick],
  picked_first: [Int],
  droughts: [Band] = [],
  shows_leads: Bool = false,
) {
  var own_picks: List<Int>? = none
  var pointed_at: Int? = none
  live picks: List<Int> = @own_picks else picked_first.list()
  live scale = Scale.around(
    lines.flat_map(line => line.dots.filter_map(dot => dot?.value))
      + if shows_leads { [0] } else { [] }
  )

  fn toggle(id: Int) {
    @own_picks = if @picks.has(id) { @picks.filter(other => other != id) } else { @picks + [id] }

    @pointed_at = none
  }

  <figure class="chart" aria-label={label}>
    <div class="plot" class.crowded={lines.size > 40}>
      for at, band in droughts key at {
        <div class="drought" style.left="{band.from}%" style.width="{band.to - band.from}%">
          "Drought"
        </div>
      }
      <Axes scale={@scale} ticks={ticks} shows_leads={shows_leads}/>
      for line in lines {
        <Trace
          line={line}
          scale={@scale}
          pick={@picks.find(line.id)}
          is_pointed_at={@pointed_at == line.id}
        />
      }
    </div>
    if lines.size > 1 {
      <div class="legend" role="group" aria-label="Lines to pick out">
        for line in lines {
          pick = @picks.find(line.id)
          <button
            class="plain chip color-{(pick else 0) % colors}"
            aria-pressed={pick is not none}
            aria-label="Pick out {line.name}"
            on.click={toggle(line.id)}
            on.pointerenter={@pointed_at = line.id}
            on.pointerleave={@pointed_at = none}
          >
            {line.name}
          </button>
        }
      </div>
    }
  </figure>
}

view Axes(scale: Scale, ticks: [Tick], shows_leads: Bool) {
  for whole in scale.low..=scale.high {
    value = Points.units(whole * 10)
    <div
      class="rule"
      class.middle={shows_leads and whole == 0}
      style.top="{scale.from_top(value)}%"
    >
      <span>
        if shows_leads { {signed(value)} } else { "{whole}" }
      </span>
    </div>
  }
  for at, tick in ticks key at {
    <span class="tick" style.left="{tick.x}%">{tick.label}</span>
  }
}

view Trace(line: Line, scale: Scale, pick: Int?, is_pointed_at: Bool) {
  live is_lit = pick is not none or is_pointed_at
  live dots = line.dots.filter_map(it => it)
  var visited: Size = 0
  live current: Size = if @visited < @dots.size { @visited } else { 0 }

  fn move(key: KeyEvent) {
    @visited = place_after(key.key, :row, @current, @dots.size) else return
    key.prevent_default()
    Window.focus("dot-{line.id}")
  }

  <div
    class="trace color-{(pick else 0) % colors}"
    class.picked={pick is not none}
    class.lit={@is_lit}
  >
    <svg viewBox="0 0 100 100" preserveAspectRatio="none" aria-hidden="true">
      <path d={path(line.dots, scale)}/>
    </svg>
    if @is_lit {
      for at, dot in @dots key at {
        <span
          class="dot"
          role="img"
          aria-label={dot.tip}
          data-tip={dot.tip}
          id={if at == @current { "dot-{line.id}" }}
          tabindex={if at == @current { 0 }}
          on.keydown={move(event)}
          style.left="{dot.x}%"
          style.top="{scale.from_top(dot.value)}%"
        ></span>
      }
    }
  </div>
}

// Each run begins with a stroke of no length, so that a dot with no neighbors still shows.
fn path(dots: [Dot?], scale: Scale) -> Text {
  var steps = List<Text>(), is_joined = false
  for maybe_dot in dots {
    if maybe_dot is some(dot) {
      place = "{dot.x},{scale.from_top(dot.value)}"
      steps.push(if is_joined { "L{place}" } else { "M{place}h0" })
    }

    is_joined = maybe_dot is not none
  }

  steps.join(" ")
}
