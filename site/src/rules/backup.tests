import ./helpers { trial_of, walk_of }

fn sheet(marks: Str) -> Walk { walk_of(trial_of("A,B,C"), "2026-05-04", "Ada", marks) }

test "a backup reads back, unless it has marks that aren't its trial's" {
  backup = Backup { trial: trial_of("A,B,C"), walks: [sheet("7x5")] }
  expect read_backup(json.encode(backup)) == backup
  expect read_backup(json.encode(Backup { ..backup, trial: trial_of("A,B") })) is none
  expect read_backup(json.encode(Backup { ..backup, trial: Trial { ..backup.trial, id: "other" } }))
    is none
  expect read_backup(json.encode(backup).replace(`"grass":2`, `"grass":3`)) is none
  expect read_backup(json.encode(backup).replace(`"scored":7`, `"scored":0`)) is none
}

test "two copies of a walk are joined, unless they differ on a plot" {
  var mine = sheet("7x.")
  expect not mine.catch_up(sheet("6.5")) and mine == sheet("7x.")
  expect mine.catch_up(sheet("7.5")) and mine.marks == sheet("7x5").marks
}

test "the spreadsheet leaves a skip blank, keeps a correction, and has no formulas" {
  trial = Trial { ..trial_of("=A,B,C"), plots_set_aside: [102] }
  var walk = sheet("7x.")
  walk.enter(101, :scored(4))
  expect csv.rows(spreadsheet(trial, [walk]), ',')[1..].map(row => row.join(","))
    == ["2026-05-04,Ada,101,1,1,'=A,4,7 then 4,no,", "2026-05-04,Ada,102,1,2,B,,skipped,yes,"]
}

test "a spreadsheet isn't left to read a grass's name as a number or a date" {
  rows = csv.rows(spreadsheet(trial_of("007,3-4,TF-207"), [sheet("765")]), ',')
  expect rows[1..].map(row => row[5]) == ["'007", "'3-4", "TF-207"]
}
