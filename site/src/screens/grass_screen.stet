// One grass: how it has stood from walk to walk, and every score that it was given.
import fields
import locale
import time
import extra/data_table { column }
import ../parts/figures { Lead }
import ../parts/line_chart { Dot, Line, LineChart }
import ../parts/timeline { Timeline }
import ../rules/grid { Grid }
import ../rules/points { Points, signed }
import ../rules/ratings { Ratings }
import ../rules/sheet { Sheet }
import ../rules/standings { Standings, min_scores, min_walks }
import ../rules/trial { Trial }
import ../rules/walk { Mark }
import ./trait_choice { ShownTrait }

data Row { id: Text, at: Int, date: time.Date, rater: Text, lead: Points? }
pub Row is fields.Fields

pub view GrassScreen(trial: Trial, sheets: [Sheet], grass: Size) {
  live ratings = Ratings.of(trial, sheets)
  live overall = Standings.of(@ratings)
  live rows = rows_for(trial, sheets, @overall, @ratings.means(), grass)
  live name = trial.field.grasses[grass]

  <header>
    <hgroup>
      <p class="eyebrow"><a href="?view=standings">"All grasses"</a><ShownTrait/></p>
      <h1>{@name}</h1>
      <p id="summary">{summary(@overall, grass)}</p>
    </hgroup>
  </header>
  if Timeline.over(@rows.filter(row => row.lead is not none).map(row => row.date)) is some(span) {
    <section>
      <h2>"Its lead over the middle grass"</h2>
      <LineChart
        label="The lead on each walk"
        lines={[Line { id: grass, name: @name, dots: dots(@rows, span) }]}
        ticks={span.ticks()}
        droughts={span.bands(trial.droughts)}
        picked_first={[grass]}
        shows_leads={true}
      />
    </section>
  }
  <section>
    <h2>"Its scores, as they were entered"</h2>
    <ScoreTable trial={trial} sheets={sheets} grass={grass} rows={@rows}/>
  </section>
}

fn summary(overall: Standings, grass: Int) -> Text {
  standing = overall.grasses[grass]
  evidence = "{standing.score_count.with_noun("score", "scores")} on {standing.walk_count.with_noun("walk", "walks")}"
  ranked = overall.grasses.count(it => it.is_ranked())
  match (overall.rank(grass), overall.typical_score(grass)) {
    (some(rank), some(score)) =>
      "Ranked {rank} of {ranked}, with a typical score of {score}, from {evidence}."
    _ if standing.verdict is :unlinked =>
      "Not ranked. It has {evidence}, but too few shared walks link it to the rest."
    _ if standing.score_count >= min_scores and standing.walk_count >= min_walks => "Not ranked. It has {evidence}, but too few are from walks that also scored a grass with enough."
    else => "Not ranked, with only {evidence}."
  }
}

// There's a row for each walk that reached any of the grass's plots.
fn rows_for(
  trial: Trial,
  sheets: [Sheet],
  overall: Standings,
  means: Grid,
  grass: Int,
) -> List<Row> {
  plots = trial.field.plots_of(grass)
  var rows = List<Row>()
  for at, sheet in sheets {
    if plots.all(plot => sheet.history(plot.number()).is_empty()) { continue }
    rows.push(Row {
      id: sheet.id,
      at,
      date: sheet.date,
      rater: sheet.rater,
      lead: overall.lead_on(means, grass, at),
    })
  }

  rows
}

fn dots(rows: [Row], span: Timeline) -> List<Dot?> {
  rows
    .filter_map(row => {
      lead = try row.lead
      Dot {
        x: span.x(row.date),
        value: lead,
        tip: "{row.rater} on {locale.date(row.date)}: {signed(lead)}",
      }
    })
    .map(dot => some(dot))
}

view ScoreTable(trial: Trial, sheets: [Sheet], grass: Size, rows: List<Row>) {
  live plot_columns = trial.field.plots_of(grass).map(plot => {
    suffix = if trial.plots_set_aside.has(plot.number()) { " (set aside)" } else { "" }
    column("{plot.number()}", "Plot {plot.number()}{suffix}", has_data: false)
  })

  live columns = [column("date", "Date", cell_class: "title"), column("rater", "Rater")]
    + @plot_columns
    + [column("lead", "Lead")]
  live table = data_table.table(rows, row => row.id, @columns, default_sort: "-date")

  <data_table.Table
    table={@table}
    label="Scores"
    id="scores"
    class="figures"
    empty="Nobody has reached its plots yet."
  >
    view cell(row, field) {
      sheet = sheets.get(row.at) else return
      match field {
        "date" => <a href="?walk={row.id}">{locale.date(row.date)}</a>
        "rater" => "{row.rater}"
        "lead" if sheet.is_set_aside => <span class="badge">"Set aside"</span>
        "lead" => <Lead points={row.lead}/>
        else => if field.to_int() is some(plot) { <History marks={sheet.history(plot)}/> }
      }
    }
  </data_table.Table>
  if @table.page_count > 1 { <data_table.Footer table={@table}/> }
}

// Marks that were corrected are struck out, and still legible.
view History(marks: [Mark]) {
  for at, mark in marks key at {
    if at + 1 < marks.size {
      <del class="muted">{mark.describe()}</del>" "
    } else {
      <span class="mark score-{mark.score() else 0}">{mark.describe()}</span>
    }
  }
}
