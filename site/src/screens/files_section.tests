import csv
import json
import test_tabs { BrowserTab, css, open_tab, wait }
import ../helpers {
  Walked, choose_file, heading, old_trial, old_walk, open_file, open_with, rows, save_backup,
  small_trial, small_year, start_walk, with_traits,
}
import ../rules/helpers as rule_helpers { day, july, walk_of }

with test_tabs

test "a trial goes out to a phone, and its new scores come back" {
  set_time_limit(2m)
  desk = open_with(small_trial(), small_year)
  phone = open_tab("/", browser: "phone")
  expect open_file(phone, save_backup(desk)).starts_with("8 walks added, and 0 brought up to date.")
  start_walk(phone, "Cy")
  walk_address = phone.address()
  phone.press("7")
  expect open_file(desk, save_backup(phone)).starts_with("1 walk added, and 0")
  phone.visit(walk_address)
  phone.press("4")
  expect open_file(desk, save_backup(phone)).starts_with("0 walks added, and 1 brought up to date.")
  desk.visit(walk_address)
  expect desk.texts(css(".tile"))[..3] == ["101 7", "102 4", "103"]
}

test "an old backup undoes nothing, and a differing one is kept once, beside the original" {
  set_time_limit(2m)
  tab = open_with(small_trial(), [("2025-04-07", "Ada", "657 765")])
  before = save_backup(tab)
  tab.click("Walks")
  tab.click("Apr 7, 2025")
  walk_address = tab.address()
  tab.click("Plot 101: 6")
  tab.click("Score 9")
  expect open_file(tab, before).starts_with("0 walks added, and 0 brought up to date.")
  for _ in 0..2 {
    expect open_file(tab, before.replace(`"scored":5`, `"scored":1`))
      .contains("1 differed from yours")
  }

  tab.click("Walks")
  expect rows(tab, "walks") == [
    "Apr 7, 2025 Ada 6 0 Complete",
    "Apr 7, 2025 Ada 6 0 Set aside Another device's differing copy.",
  ]
  tab.visit(walk_address)
  expect tab.texts(css(".tile"))[..2] == ["101 9*", "102 5"]
}

test "a file that's damaged, or is for another layout, is refused" {
  tab = open_with(small_trial(), small_year)
  good = save_backup(tab)
  expect open_file(tab, good[..good.size / 2]).starts_with("That file isn't a score book's backup.")
  expect open_file(tab, good.replace(`"grass":0`, `"grass":1`))
    .starts_with("That backup's layout doesn't match")
  tab.click("Walks")
  expect heading(tab) == "8 walks by 2 raters"
}

test "the spreadsheet has a row for each mark" {
  tab = open_with(small_trial(), small_year, "/?view=trial")
  tab.click("Export scores as CSV")
  file = tab.downloads()[0]
  expect file.name == "Test trial 2027-03-01.csv" and file.text().lines().size == 49
  expect file.text().lines()[3] == "2025-04-07,Ada,103,1,3,Rye,7,7,no,,Quality"
}

const june: List<Walked> = [("2025-06-10", "Ada", "657 765"), ("2025-06-24", "Ada", "642 264")]

// It has June's scores, and differs from `small_trial` in each way that's listed.
fn phones_backup() -> Text {
  var walks = june.map(((date, rater, marks)) => walk_of(small_trial(), date, rater, marks))
  walks[0].set_aside(true)
  walks[1].set_details(day("2025-06-24"), "Bo", "")
  json.encode(Backup {
    trial: Trial { ..small_trial(), droughts: [july()], plots_set_aside: [203] },
    walks,
  })
}

fn listed(tab: BrowserTab) -> List<Text> { tab.texts(css("#left-behind li")) }

test "what a backup leaves behind is listed, and nothing here changes" {
  set_time_limit(2m)
  tab = open_with(small_trial(), june)
  before = save_backup(tab)
  expect open_file(tab, phones_backup()).starts_with("0 walks added, and 0 brought up to date.")
  expect listed(tab) == [
    "The drought of Jul 1, 2025 to Jul 31, 2025 is in the backup, and isn't here.",
    "Plot 203 is set aside in the backup, and counts here.",
    "Ada's walk of Jun 10, 2025 is set aside in the backup, and counts here.",
    "Ada's walk of Jun 24, 2025 here is Bo's walk of Jun 24, 2025 in the backup.",
  ]
  expect save_backup(tab) == before
  expect open_file(tab, before).starts_with("0 walks added") and tab.count(css(".alert")) == 0
}

test "a trial or a walk that's new here leaves nothing behind" {
  fresh = open_tab("/", browser: "phone")
  expect open_file(fresh, phones_backup()).starts_with("2 walks added") and listed(fresh).is_empty()
  unwalked = open_with(small_trial(), [])
  expect open_file(unwalked, phones_backup()).starts_with("2 walks added")
    and listed(unwalked).size == 2
}

test "the list stays until it's dismissed, or the screen is left" {
  set_time_limit(2m)
  tab = open_with(small_trial(), june)
  own = save_backup(tab)
  for _ in 0..2 { choose_file(tab, "phone.json", phones_backup()) }
  choose_file(tab, "own.json", own)
  choose_file(tab, "torn.json", "\{")
  wait(10m)
  expect listed(tab).size == 4
  tab.click(css("#left-behind button"))
  expect tab.count(css(".alert")) == 0

  choose_file(tab, "phone.json", phones_backup())
  expect listed(tab).size == 4
  tab.click("Walks")
  tab.back()
  expect heading(tab) == "Test trial" and tab.count(css(".alert")) == 0
}

test "each backup has its own list, even if another trial was open" {
  tab = open_with(small_trial(), june)
  tab.store(:local, "open trial", "sample")
  tab.visit("/?view=trial")
  choose_file(tab, "phone.json", phones_backup())
  expect heading(tab) == "Test trial" and listed(tab).size == 4
  tablets = Backup { trial: Trial { ..small_trial(), plots_set_aside: [101] }, walks: [] }
  choose_file(tab, "tablet.json", json.encode(tablets))
  expect tab.texts(css("#left-behind strong"))
    == ["Not taken over from phone.json.", "Not taken over from tablet.json."]
  tab.click(css("#left-behind > :first-child button"))
  expect listed(tab) == ["Plot 101 is set aside in the backup, and counts here."]
}

fn backup_of(trial: Trial, marks: Str) -> Text {
  walk = walk_of(trial, "2025-04-01", "Ada", marks)
  json.encode(Backup { trial, walks: [walk] }).replace(walk.id, "walk")
}

// Each row's plot, score, whether it's set aside, and trait.
fn exported(tab: BrowserTab) -> List<Text> {
  tab.click("Export scores as CSV")
  text = tab.downloads().last()?.text() else panic("a file was saved")
  csv.rows(text, ',')[1..].map(row => [row[2], row[6], row[8], row[10]].join(" "))
}

test "a backup's traits are matched by name, and the others are added last" {
  set_time_limit(2m)
  tab = open_with(with_traits(["Color"]), [])
  file = backup_of(with_traits(["Disease", "COLOR"]), "Disease: 982, COLOR: 357")
  expect open_file(tab, file.replace(`"grass":0`, `"grass":1`)).contains("layout doesn't match")
  expect tab.count(css("#traits li")) == 2
  for summary in ["1 walk added, and 0", "0 walks added, and 0 brought up to date."] {
    expect open_file(tab, file).starts_with(summary)
    expect tab.texts(css("#traits li")) == ["Quality 0 walks", "Color 1 walk", "Disease 1 walk"]
    expect exported(tab) == [
      "101 3 no Color", "101 9 no Disease", "102 5 no Color", "102 8 no Disease", "103 7 no Color",
      "103 2 no Disease",
    ]
  }
}

test "a copy that differs in one trait still brings another up to date" {
  set_time_limit(2m)
  (tab, trial) = (open_tab("/"), with_traits(["Color"]))
  _ = open_file(tab, backup_of(trial, "Quality: 8., Color: 3."))
  expect open_file(tab, backup_of(trial, "Quality: 86, Color: 45"))
    .starts_with("0 walks added, and 1 brought up to date. 1 differed from yours")
  expect exported(tab) == [
    "101 8 no Quality", "101 3 no Color", "102 6 no Quality",
    "101 8 yes Quality", "101 4 yes Color", "102 6 yes Quality", "102 5 yes Color",
  ]
}

test "a backup from before there were traits opens, and its walks are Quality" {
  set_time_limit(2m)
  tab = open_with(with_traits(["Color"]), [])
  expect open_file(tab, `{"trial":` + old_trial + `,"walks":[` + old_walk("2025-04-01") + "]}")
    .starts_with("1 walk added")
  expect tab.texts(css("#traits li")) == ["Quality 1 walk", "Color 0 walks Remove"]
  expect exported(tab)[..3] == ["101 8 no Quality", "102 6 no Quality", "103 4 no Quality"]
}
