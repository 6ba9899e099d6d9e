import ./helpers { trial_of, walk_of }

fn sheet(marks: Str) -> Walk { walk_of(trial_of("A,B,C"), "2026-05-04", "Ada", marks) }

test "a backup reads back, unless it has marks that aren't its trial's" {
  backup = Backup { trial: trial_of("A,B,C"), walks: [sheet("7x5")] }
  expect read_backup(json.encode(backup)) == backup
  expect read_backup(json.encode(Backup { ..backup, trial: trial_of("A,B") })) is none
  expect read_backup(json.encode(Backup { ..backup, trial: Trial { ..backup.trial, id: "other" } }))
    is none
  expect read_backup(json.encode(backup).replace(`"grass":2`, `"grass":3`)) is none
  expect read_backup(json.encode(backup).replace(`"scored":7`, `"scored":0`)) is none
}

test "two copies of a walk are joined, unless they differ on a plot" {
  var mine = sheet("7x.")
  expect not mine.catch_up(sheet("6.5")) and mine == sheet("7x.")
  expect mine.catch_up(sheet("7.5")) and mine.marks == sheet("7x5").marks
}

test "the spreadsheet leaves a skip blank, keeps a correction, and has no formulas" {
  trial = Trial { ..trial_of("=A,B,C"), plots_set_aside: [102] }
  var walk = sheet("7x.")
  walk.enter("quality", 101, :scored(4))
  expect csv.rows(spreadsheet(trial, [walk]), ',')[1..].map(row => row.join(",")) == [
    "2026-05-04,Ada,101,1,1,'=A,4,7 then 4,no,,Quality",
    "2026-05-04,Ada,102,1,2,B,,skipped,yes,,Quality",
  ]
}

test "a spreadsheet isn't left to read a grass's name as a number or a date" {
  rows = csv.rows(spreadsheet(trial_of("007,3-4,TF-207"), [sheet("765")]), ',')
  expect rows[1..].map(row => row[5]) == ["'007", "'3-4", "TF-207"]
}

test "two copies of a walk are joined trait by trait" {
  var mine = sheet("Quality: 7.., Color: 35.")
  expect mine.catch_up(sheet("Color: 3.., Quality: 76."))
  expect mine.marks == sheet("Quality: 76., Color: 35.").marks
  expect not mine.catch_up(sheet("Quality: 765, Color: 4.7"))
  expect mine.marks == sheet("Quality: 765, Color: 35.").marks
}

test "copies don't differ just because their traits do, and my ticks stand" {
  var mine = sheet("Quality: 7.., Color: ...")
  other = sheet(each("765", "Quality: 765, Disease: xx.", "Quality: 765, Color: ..., Disease: ..."))
  expect mine.catch_up(other) and mine.marks == sheet("Quality: 765, Color: ...").marks
}

test "a trait that has had a score in the other copy joins mine, with its skips" {
  var mine = sheet("7.."), other = sheet("Color: x3., Disease: 2..")
  other.enter("disease", 101, :skipped)
  expect mine.catch_up(other) and mine.marks.keys() == ["quality", "color", "disease"]
  expect mine.marks.get("color") == other.marks.get("color")
  expect mine.history("disease", 101) == [:scored(2), :skipped]
}

test "a trait joins even if the copies differ in another" {
  var mine = sheet("7..")
  expect not mine.catch_up(sheet("Quality: 65., Color: 3.."))
  expect mine.marks == sheet("Quality: 7.., Color: 3..").marks
}

test "a spare's id is what it was before there were traits, and tells traits apart" {
  expect spare_of(sheet("7x5")).id == "2026-05-04 Ada 7x5-6e93db5a70c49a92"
  copies = ["7x5", "Color: 7x5", "Quality: 7x5, Color: ...", "Quality: 7x5, Color: 3.."]
  expect Set.of(copies.map(marks => spare_of(sheet(marks).as_spare("walk", "")).id)).size == 4
}

test "a backup reads back with its traits, unless they're damaged" {
  var trial = trial_of("A,B,C")
  for name in ["Color", "Disease"] { _ = trial.added_traits.add(name) }
  backup = Backup { trial, walks: [sheet("Color: 7x5")] }
  expect read_backup(json.encode(backup)) == backup
  (good, bad) = each(
    (`"Disease"`, `"COLOR"`),
    (`"Disease"`, `"quality"`),
    (`"Disease"`, `" "`),
    (`"color"`, `"Color"`),
    (`"color"`, `""`),
    (`[103,`, `[104,`),
  )
  expect read_backup(json.encode(backup).replace(good, bad)) is none
}

test "the spreadsheet has a row for each trait's mark, in the trial's order" {
  var trial = trial_of("A,B,C")
  _ = trial.added_traits.add("3-4")
  rows = csv.rows(spreadsheet(trial, [sheet("3-4: x5., Quality: 7..")]), ',')
  expect rows.map(row => "{row[2]},{row[6]},{row[10]}")
    == ["plot,score,trait", "101,7,Quality", "101,,'3-4", "102,5,'3-4"]
}
