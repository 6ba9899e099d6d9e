import fields
import extra/data_table { column }
import ../parts/figures { Lead }
import ../rules/points { Points }
import ../rules/seasons { Form, Seasons }
import ../rules/standings { Standings }
import ../rules/trial { Trial }
import ../rules/walk { least_alive }

data Row {
  grass: Int,
  rank: Int,
  name: Text,
  typical_score: Points?,
  spring: Points?,
  summer: Points?,
  autumn: Points?,
  winter: Points?,
  form: Text,
  score_count: Int,
}

pub Row is fields.Fields

pub view StandingsTable(trial: Trial, overall: Standings, by_season: Seasons) {
  live columns = [
    column("name", "Grass", cell_class: "title"),
    column("rank", "Rank"),
    column("typical_score", "Score"),
    column("form", "Through the year", cell_class: "half"),
    column("spring", "Spring"),
    column("summer", "Summer"),
    column("autumn", "Autumn"),
    column("winter", "Winter"),
    column("score_count", "Scores", cell_class: "wide-only"),
  ]
  live table = data_table.table(
    rows(trial, overall, by_season),
    row => "{row.grass}",
    @columns,
    default_sort: "rank",
  )

  <data_table.Table table={@table} label="Standings" id="standings" class="figures">
    view cell(row, field) {
      match field {
        "name" => <a class="grass" href="?grass={row.grass}">{row.name}</a>
        "spring" => <Lead points={row.spring}/>
        "summer" => <Lead points={row.summer}/>
        "autumn" => <Lead points={row.autumn}/>
        "winter" => <Lead points={row.winter}/>
        "form" if by_season.form(row.grass) is :holds_up => <span class="badge success">
          {row.form}
        </span>
        "form" => <span class="muted">{row.form}</span>
        else => "{@table.cell_text(row, field)}"
      }
    }
  </data_table.Table>
  if @table.page_count > 1 { <data_table.Footer table={@table}/> }
}

fn rows(trial: Trial, overall: Standings, by_season: Seasons) -> List<Row> {
  overall.in_order().filter_map(standing => {
    grass = standing.grass
    Row {
      grass,
      rank: try overall.rank(grass),
      name: trial.field.grasses[grass],
      typical_score: overall.typical_score(grass),
      spring: by_season.lead(grass, :spring),
      summer: by_season.lead(grass, :summer),
      autumn: by_season.lead(grass, :autumn),
      winter: by_season.lead(grass, :winter),
      form: describe(by_season.form(grass)),
      score_count: standing.score_count,
    }
  })
}

pub fn describe(form: Form) -> Text {
  match form {
    :holds_up => "Holds up"
    :slips(season) => "Weakest in {season.name}"
    :fell_away(single) => "Fell away in {single.describe()}"
    :too_low(single) => "Under {least_alive} in {single.describe()}"
    :unproven => "Not yet proven"
  }
}
