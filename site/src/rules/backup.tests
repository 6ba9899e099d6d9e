import ./helpers { trial_of, walk_with }

test "a backup reads back, unless it has marks that aren't its trial's" {
  backup = Backup { trial: trial_of("A,B,C"), walks: [walk_with("7x5")] }
  expect read_backup(json.encode(backup)) == backup
  expect read_backup(json.encode(Backup { ..backup, trial: trial_of("A,B") })) is none
  expect read_backup(json.encode(Backup { ..backup, trial: Trial { ..backup.trial, id: "other" } }))
    is none
  expect read_backup(json.encode(backup).replace(`"grass":2`, `"grass":3`)) is none
  expect read_backup(json.encode(backup).replace(`"scored":7`, `"scored":0`)) is none
}

test "two copies of a walk are joined, unless they differ on a plot" {
  var mine = walk_with("7x.")
  expect not mine.catch_up(walk_with("6.5")) and mine == walk_with("7x.")
  expect mine.catch_up(walk_with("7.5")) and mine.marks == walk_with("7x5").marks
}

test "two copies of a walk are joined trait by trait" {
  var mine = walk_with("Quality: 7.., Color: 35.")
  expect mine.catch_up(walk_with("Color: 3.., Quality: 76."))
  expect mine.marks == walk_with("Quality: 76., Color: 35.").marks
  expect not mine.catch_up(walk_with("Quality: 765, Color: 4.7"))
  expect mine.marks == walk_with("Quality: 765, Color: 35.").marks
}

test "copies don't differ just because their traits do, and my ticks stand" {
  var mine = walk_with("Quality: 7.., Color: ...")
  other =
    walk_with(each("765", "Quality: 765, Disease: xx.", "Quality: 765, Color: ..., Disease: ..."))
  expect mine.catch_up(other) and mine.marks == walk_with("Quality: 765, Color: ...").marks
}

test "a trait that has had a score in the other copy joins mine, with its skips" {
  var mine = walk_with("7.."), other = walk_with("Color: x3., Disease: 2..")
  other.enter("disease", 101, :skipped)
  expect mine.catch_up(other) and mine.marks.keys() == ["quality", "color", "disease"]
  expect mine.marks.get("color") == other.marks.get("color")
  expect mine.history("disease", 101) == [:scored(2), :skipped]
}

test "a trait joins even if the copies differ in another" {
  var mine = walk_with("7..")
  expect not mine.catch_up(walk_with("Quality: 65., Color: 3.."))
  expect mine.marks == walk_with("Quality: 7.., Color: 3..").marks
}

test "a spare's id is what it was before there were traits, and tells traits apart" {
  expect spare_of(walk_with("7x5")).id == "2026-05-04 Ada 7x5-6e93db5a70c49a92"
  copies = ["7x5", "Color: 7x5", "Quality: 7x5, Color: ...", "Quality: 7x5, Color: 3.."]
  expect Set.of(copies.map(marks => spare_of(walk_with(marks).as_spare("walk", "")).id)).size == 4
}

test "a backup reads back with its traits, unless they're damaged" {
  var trial = trial_of("A,B,C")
  for name in ["Color", "Disease"] { _ = trial.added_traits.add(name) }
  backup = Backup { trial, walks: [walk_with("Color: 7x5")] }
  expect read_backup(json.encode(backup)) == backup
  (good, bad) = each(
    (`"Disease"`, `"COLOR"`),
    (`"Disease"`, `"quality"`),
    (`"Disease"`, `" "`),
    (`"color"`, `"Color"`),
    (`"color"`, `""`),
    (`[103,`, `[104,`),
  )
  expect read_backup(json.encode(backup).replace(good, bad)) is none
}
