// The files that leave the page: a backup, which can come back in, and a spreadsheet.
import codec
import csv
import json { Json }
import sha256
import ./field { Plot }
import ./traits { Trait, quality }
import ./trial { Trial }
import ./walk { Walk, keeps_marks }

pub data Backup { trial: Trial, walks: List<Walk> }
pub Backup is Json { is_saved = true }

// It's none unless every mark in it is for some trait, and for a plot of its own trial.
pub fn read_backup(text: Str) -> Backup? {
  backup = try json.try_decode<Backup>(text)
  numbers = Set.of(backup.trial.field.plots.map(plot => plot.number()))
  is_whole = backup.walks.all(
    walk => walk.trial_id == backup.trial.id
      and walk.marks.all(
        (trait, marks) => is_id(trait) and marks.all((plot, _) => numbers.has(plot))
      )
  )
  if is_whole { backup } else { none }
}

fn is_id(text: Str) -> Bool { not text.is_empty() and Trait.named(text).id == text }

// The id comes from the marks, so that opening a file twice makes only one spare.
pub fn spare_of(walk: Walk) -> Walk {
  claim keeps_marks(walk, result) and result.is_set_aside and result.trial_id == walk.trial_id

  // A walk for Quality alone gets the id that it did before there were traits.
  text = match walk.marks.get(quality.id) {
    some(marks) if walk.marks.size == 1 => json.encode(marks)
    else => json.encode(walk.marks)
  }

  digest = codec.hex(sha256.sha256(text))
  walk.as_spare("{walk.id}-{digest[..16]}", "Another device's differing copy. {walk.note}".trim())
}

// There's a row for each mark that stands. A skip's score is blank.
pub fn spreadsheet(trial: Trial, walks: [Walk]) -> Text {
  // What people typed is in :words columns, so that a grass called 3-4 isn't read as a date.
  var out = csv.Writer.for_people(',', columns: [
    :general, :words, :general, :general, :general, :words, :general, :general, :general, :words,
    :words,
  ])
  out.write_row([
    "date", "rater", "plot", "row", "column", "grass", "score", "as entered", "set aside", "note",
    "trait",
  ])
  all_traits = trial.traits(walks)
  for walk in walks {
    for plot in trial.field.plots {
      for trait in all_traits {
        if walk.mark(trait.id, plot.number()) is none { continue }
        out.write_row(cells(trial, walk, plot, trait))
      }
    }
  }

  // Excel needs this mark to read accents.
  "\u{feff}{out.take_text()}"
}

fn cells(trial: Trial, walk: Walk, plot: Plot, trait: Trait) -> List<Text> {
  number = plot.number()
  score = walk.mark(trait.id, number)?.score().map(it => "{it}") else ""
  is_set_aside = walk.is_set_aside or trial.plots_set_aside.has(number)
  [
    "{walk.date}",
    walk.rater,
    "{number}",
    "{plot.row}",
    "{plot.column}",
    trial.field.grasses[plot.grass],
    score,
    walk.history(trait.id, number).map(mark => mark.describe()).join(" then "),
    if is_set_aside { "yes" } else { "no" },
    walk.note,
    trait.name,
  ]
}
