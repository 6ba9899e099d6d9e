import ./helpers { trial_of, walk_of, walk_with }
import ./side_by_side { rows_for }
import ./traits { quality }

test "the spreadsheet leaves a skip blank, keeps a correction, and has no formulas" {
  trial = Trial { ..trial_of("=A,B,C"), plots_set_aside: [102] }
  var walk = walk_with("7x.")
  walk.enter("quality", 101, :scored(4))
  expect csv.rows(scores_csv(trial, [walk]), ',')[1..].map(row => row.join(",")) == [
    "2026-05-04,Ada,101,1,1,'=A,4,7 then 4,no,,Quality",
    "2026-05-04,Ada,102,1,2,B,,skipped,yes,,Quality",
  ]
}

test "a spreadsheet isn't left to read a grass's name as a number or a date" {
  rows = csv.rows(scores_csv(trial_of("007,3-4,TF-207"), [walk_with("765")]), ',')
  expect rows[1..].map(row => row[5]) == ["'007", "'3-4", "TF-207"]
}

test "the spreadsheet has a row for each trait's mark, in the trial's order" {
  var trial = trial_of("A,B,C")
  _ = trial.added_traits.add("3-4")
  rows = csv.rows(scores_csv(trial, [walk_with("3-4: x5., Quality: 7..")]), ',')
  expect rows.map(row => "{row[2]},{row[6]},{row[10]}")
    == ["plot,score,trait", "101,7,Quality", "101,,'3-4", "102,5,'3-4"]
}

test "the rows are in Quality's order, and no name is left to be read as a date or a formula" {
  trial = trial_of("3-4,B,C\n3-4,B,C")
  traits = [quality, Trait.named("1-2"), Trait.named("=A")]
  walks = ["2025-04-01", "2025-04-08"].map(
    date => walk_of(trial, date, "Ada", "Quality: x46 x46, 1-2: 775 775")
  )
  expect csv.rows(side_by_side_csv(traits, rows_for(trial, traits, walks)), ',')
      .map(it => it.join(","))
    == [
      "grass,Quality,Quality rank,'1-2,1-2 rank,'=A,'=A rank",
      "C,6.0,1,5.0,3,,",
      "B,4.0,2,7.0,1,,",
      "'3-4,,,7.0,1,,",
    ]
}

test "both files begin with the mark that Excel needs" {
  expect scores_csv(trial_of("A,B,C"), []).starts_with("\u{feff}date,")
  expect side_by_side_csv([quality], []).starts_with("\u{feff}grass,")
}
