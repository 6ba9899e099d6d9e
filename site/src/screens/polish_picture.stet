// The table that's polished, as a heat map, at each stage of the polish.
import locale
import widgets/tabs
import ../parts/arrow_keys { place_after }
import ../parts/figures { tint_strength }
import ../rules/grid { Grid }
import ../rules/points { Points, from_parts, signed }
import ../rules/sheet { Sheet }
import ../rules/standings { Standings }
import ../rules/trial { Trial }

// Any more would be too narrow to see.
const max_walks = 60

table Stage | label: Str        | caption: Str {
  scored    | "As scored"       | "Each cell is the mean of a grass's plots on one walk. The stripes that run down are raters and days."
  leveled   | "Walks taken out" | "With each walk's typical level taken away, the stripes run across. Those are the grasses."
  left_over | "Left over"       | "With each grass's typical lead taken away too, what's left is seasons, drought and chance."
}

pub view PolishPicture(trial: Trial, sheets: [Sheet], means: Grid, overall: Standings) {
  var stage = Stage.scored
  live first = max(sheets.size - max_walks, 0)
  live grasses = overall.in_order()

  // The cell that the keyboard is on. Columns are counted from the first that's shown.
  var row: Size = 0
  var visited: Size = 0
  live column: Size = if @first + @visited < sheets.size { @visited } else { 0 }

  fn move(key: KeyEvent) {
    if place_after(key.key, :row, @column, sheets.size - @first) is some(next) {
      @visited = next
    } else {
      @row = place_after(key.key, :column, @row, @grasses.size) else return
    }

    key.prevent_default()
    Window.focus("heat-cursor")
  }

  <section>
    <h2>"How median polish sees the trial"</h2>
    <tabs.Tabs
      id="stages"
      aria-label="Stages"
      items={Stage.all}
      selected={@stage}
      on.select={@stage = value}
    >
      view label(tab) { {tab.label} }
    </tabs.Tabs>
    <tabs.Panel id="stages">
      <p class="muted">{@stage.caption} " A blank is never filled in."</p>
      <div class="heat" style.--walks="{sheets.size - @first}" on.keydown={move(event)}>
        <div class="line initials" aria-hidden="true">
          <b>
            if @first > 0 { "Last {max_walks} walks" } else { "Rater" }
          </b>
          for sheet in sheets[@first..] {
            <span data-tip={describe(sheet)}>{initial(sheet.rater)}</span>
          }
        </div>
        for place, standing in @grasses {
          name = trial.field.grasses[standing.grass]
          <div class="line">
            <b>{name}</b>
            for at in @first..sheets.size {
              <Cell
                stage={@stage}
                about="{name}, {describe(sheets[at])}"
                value={value_at(@stage, means, overall, standing.grass, at)}
                is_current={place == @row and at == @first + @column}
              />
            }
          </div>
        }
      </div>
    </tabs.Panel>
  </section>
}

fn describe(sheet: Sheet) -> Text { "{sheet.rater} on {locale.date(sheet.date)}" }

fn initial(name: Str) -> Text {
  for letter in name.chars { return "{letter}" }
  ""
}

fn value_at(stage: Stage, means: Grid, overall: Standings, grass: Int, walk: Int) -> Points? {
  match stage {
    :scored => means.rows[grass][walk].map(from_parts)
    :leveled => overall.lead_on(means, grass, walk)
    :left_over => (try overall.lead_on(means, grass, walk)) - (try overall.grasses[grass].lead())
  }
}

view Cell(stage: Stage, about: Str, value: Points?, is_current: Bool) {
  live is_score = stage is :scored
  live figure = value.map(points => if @is_score { "{points}" } else { signed(points) })
  live tip = "{about}: {@figure else "blank"}"

  <span
    class="score-{if @is_score and value is some(points) { (points.units + 5) / 10 } else { 0 }}"
    class.cell={value is not none}
    class.blank={value is none}
    class.below={(value else 0) < 0}
    style.--strength="{tint_strength(value else 0) * 3 / 2}%"
    role="img"
    aria-label={@tip}
    data-tip={@tip}
    id={if is_current { "heat-cursor" }}
    tabindex={if is_current { 0 }}
  ></span>
}
