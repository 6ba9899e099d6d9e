// The table that's polished, as a heat map, at each stage of the polish.
import locale
import widgets/tabs
import ../parts/figures { tint_strength }
import ../rules/grid { Grid }
import ../rules/points { Points, from_parts, signed }
import ../rules/standings { Standings }
import ../rules/trial { Trial }
import ../rules/walk { Walk }

// Any more would be too narrow to see.
const max_walks = 60

table Stage | label: Str        | caption: Str {
  scored    | "As scored"       | "Each cell is the mean of a grass's plots on one walk. The stripes that run down are raters and days."
  leveled   | "Walks taken out" | "With each walk's typical level taken away, the stripes run across. Those are the grasses."
  left_over | "Left over"       | "With each grass's typical lead taken away too, what's left is seasons, drought and chance."
}

pub view PolishPicture(trial: Trial, walks: [Walk], means: Grid, overall: Standings) {
  var stage = Stage.scored
  live first = max(walks.size - max_walks, 0)

  <section>
    <h2>"How median polish sees the trial"</h2>
    <tabs.Tabs
      id="stages"
      aria-label="Stages"
      items={Stage.all}
      selected={@stage}
      on.select={@stage = value}
    >
      view label(tab) { {tab.label} }
    </tabs.Tabs>
    <tabs.Panel id="stages">
      <p class="muted">{@stage.caption} " A blank is never filled in."</p>
      <div class="heat" style.--walks="{walks.size - @first}">
        <div class="line initials" aria-hidden="true">
          <b>
            if @first > 0 { "Last {max_walks} walks" } else { "Rater" }
          </b>
          for walk in walks[@first..] {
            <span data-tip={describe(walk)}>{initial(walk.rater)}</span>
          }
        </div>
        for standing in overall.in_order() {
          name = trial.field.grasses[standing.grass]
          <div class="line">
            <b>{name}</b>
            for at in @first..walks.size {
              <Cell
                stage={@stage}
                about="{name}, {describe(walks[at])}"
                value={value_at(@stage, means, overall, standing.grass, at)}
              />
            }
          </div>
        }
      </div>
    </tabs.Panel>
  </section>
}

fn describe(walk: Walk) -> Text { "{walk.rater} on {locale.date(walk.date)}" }

fn initial(name: Str) -> Text {
  for letter in name.chars { return "{letter}" }
  ""
}

fn value_at(stage: Stage, means: Grid, overall: Standings, grass: Int, walk: Int) -> Points? {
  match stage {
    :scored => means.rows[grass][walk].map(from_parts)
    :leveled => overall.lead_on(means, grass, walk)
    :left_over => (try overall.lead_on(means, grass, walk)) - (try overall.grasses[grass].lead())
  }
}

view Cell(stage: Stage, about: Str, value: Points?) {
  if value is some(points) {
    is_score = stage is :scored
    tip = "{about}: {if is_score { "{points}" } else { signed(points) }}"
    <span
      class="cell score-{if is_score { (points.units + 5) / 10 } else { 0 }}"
      class.below={points < 0}
      style.--strength="{tint_strength(points) * 3 / 2}%"
      role="img"
      aria-label={tip}
      data-tip={tip}
    ></span>
  } else {
    <span class="blank"></span>
  }
}
