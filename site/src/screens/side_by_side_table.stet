import icons { Icon }
import extra/data_table { Query, Sort, column }
import ../parts/download { download }
import ../rules/side_by_side { Row, rows_for, sorted_by_trait }
import ../rules/spreadsheets { side_by_side_csv }
import ../rules/traits { Trait }
import ../rules/trial { Trial }
import ../rules/walk { Walk }

// A column of scores or of ranks. `trait` is a position among the trial's traits.
data Figure { field: Text, label: Text, trait: Size, is_rank: Bool }

const by_quality = "rank.0"

pub view SideBySideTable(trial: Trial, traits: [Trait], walks: [Walk]) {
  var query = Query {}
  live rows = rows_for(trial, traits, walks)
  live figures = figures_for(traits)
  live columns = [column("name", "Grass", sortable: false)]
    + @figures.map(it => column(it.field, it.label, numeric: true))

  // A data table can't sort by columns that are made as the page runs, so it's handed each page as
  // a server would.
  live page = @query.page_of(in_order(@rows, @figures, @query.order(by_quality)))
  live table = data_table.table(
    @page.rows,
    row => "{row.grass}",
    @columns,
    @query,
    default_sort: by_quality,
    server_total: @page.total,
    on.query: @query = value,
  )

  fn export() {
    download(side_by_side_csv(traits, @rows), "{trial.name} side by side", "csv")
  }

  <section>
    <header>
      <hgroup>
        <h2>"Side by side"</h2>
        <p>"Each grass's Score and rank in every trait. A dash is where it's unranked."</p>
      </hgroup>
      <button on.click={export()}><Icon name={icons.sheet}/>"Export as CSV"</button>
    </header>
    <data_table.Table
      table={@table}
      label="Side by side"
      id="side-by-side"
      class="pin-first"
      cards={false}
    >
      view cell(row, field) {
        match @figures.first_where(it => it.field == field) {
          some(figure) => "{figure.text_in(row) else "–"}"
          none => <a class="grass" href="?grass={row.grass}">{row.name}</a>
        }
      }
    </data_table.Table>
    if @table.page_count > 1 {
      <data_table.Footer table={@table} label="Pages of Side by side"/>
    }
  </section>
}

fn figures_for(traits: [Trait]) -> List<Figure> {
  var figures = List<Figure>()
  for at, trait in traits {
    figures.push(Figure { field: "score.{at}", label: trait.name, trait: at, is_rank: false })
    figures.push(Figure {
      field: "rank.{at}",
      label: "{trait.name} rank",
      trait: at,
      is_rank: true,
    })
  }

  figures
}

fn Figure.text_in(self, row: Row) -> Text? {
  if @is_rank {
    row.ranks[@trait].map(it => "{it}")
  } else {
    row.typical_scores[@trait].map(it => "{it}")
  }
}

// The best have the highest scores, and the lowest ranks.
fn in_order(rows: [Row], figures: [Figure], sort: Sort) -> List<Row> {
  figure = figures.first_where(it => it.field == sort.field) else return rows.list()
  sorted_by_trait(rows, figure.trait, sort.is_descending != figure.is_rank)
}
