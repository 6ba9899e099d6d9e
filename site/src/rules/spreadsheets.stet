// The CSV files that the page exports. What people typed is written in :words columns, so that a
// name such as 3-4 isn't read as a date.
import csv
import ./field { Plot }
import ./side_by_side { Row }
import ./traits { Trait }
import ./trial { Trial }
import ./walk { Walk }

// There's a row for each mark that stands. A skip's score is blank.
pub fn scores_csv(trial: Trial, walks: [Walk]) -> Text {
  var out = csv.Writer.for_people(',', columns: [
    :general, :words, :general, :general, :general, :words, :general, :general, :general, :words,
    :words,
  ])
  out.write_row([
    "date", "rater", "plot", "row", "column", "grass", "score", "as entered", "set aside", "note",
    "trait",
  ])
  all_traits = trial.traits(walks)
  for walk in walks {
    for plot in trial.field.plots {
      for trait in all_traits {
        if walk.mark(trait.id, plot.number()) is none { continue }
        out.write_row(cells(trial, walk, plot, trait))
      }
    }
  }

  for_excel(out.take_text())
}

fn cells(trial: Trial, walk: Walk, plot: Plot, trait: Trait) -> List<Text> {
  number = plot.number()
  score = walk.mark(trait.id, number)?.score().map(it => "{it}") else ""
  is_set_aside = walk.is_set_aside or trial.plots_set_aside.has(number)
  [
    "{walk.date}",
    walk.rater,
    "{number}",
    "{plot.row}",
    "{plot.column}",
    trial.field.grasses[plot.grass],
    score,
    walk.history(trait.id, number).map(mark => mark.describe()).join(" then "),
    if is_set_aside { "yes" } else { "no" },
    walk.note,
    trait.name,
  ]
}

pub fn side_by_side_csv(traits: [Trait], rows: [Row]) -> Text {
  titles: List<Text> = ["grass"] + traits.flat_map(it => [it.name, "{it.name} rank"].list())
  var header = csv.Writer.for_people(',', columns: titles.map(_ => csv.ColumnFormat.words))
  header.write_row(titles)

  var body = csv.Writer.for_people(',', columns: [:words])
  for row in rows {
    var cells: List<Text> = [row.name]
    for at, score in row.typical_scores {
      cells.push(score.map(it => "{it}") else "")
      cells.push(row.ranks[at].map(it => "{it}") else "")
    }

    body.write_row(cells)
  }

  for_excel(header.take_text() + body.take_text())
}

// Excel needs this mark to read accents.
fn for_excel(text: Str) -> Text { "\u{feff}{text}" }
