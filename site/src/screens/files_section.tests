import test_tabs { BrowserTab, css, open_tab }
import ../helpers { heading, open_with, rows, small_trial, small_year, start_walk }

with test_tabs

fn save_backup(tab: BrowserTab) -> Text {
  tab.visit("/?view=trial")
  tab.click("Save a backup")
  tab.downloads().last()?.text() else panic("a file was saved")
}

// Returns what the page says about it.
fn open_file(tab: BrowserTab, text: Str) -> Text {
  tab.visit("/?view=trial")
  tab.add_file("backup.json", "application/json", text.bytes)
  tab.type(css("input[type=file]"), "backup.json")
  tab.texts(css(".toast")).join("")
}

test "a trial goes out to a phone, and its new scores come back" {
  set_time_limit(2m)
  desk = open_with(small_trial(), small_year)
  phone = open_tab("/", browser: "phone")
  expect open_file(phone, save_backup(desk)).starts_with("8 walks added, and 0 brought up to date.")
  start_walk(phone, "Cy")
  walk_address = phone.address()
  phone.press("7")
  expect open_file(desk, save_backup(phone)).starts_with("1 walk added, and 0")
  phone.visit(walk_address)
  phone.press("4")
  expect open_file(desk, save_backup(phone)).starts_with("0 walks added, and 1 brought up to date.")
  desk.visit(walk_address)
  expect desk.texts(css(".tile"))[..3] == ["101 7", "102 4", "103"]
}

test "an old backup undoes nothing, and a differing one is kept once, beside the original" {
  set_time_limit(2m)
  tab = open_with(small_trial(), [("2025-04-07", "Ada", "657 765")])
  before = save_backup(tab)
  tab.click("Walks")
  tab.click("Apr 7, 2025")
  walk_address = tab.address()
  tab.click("Plot 101: 6")
  tab.click("Score 9")
  expect open_file(tab, before).starts_with("0 walks added, and 0 brought up to date.")
  for _ in 0..2 {
    expect open_file(tab, before.replace(`"scored":5`, `"scored":1`))
      .contains("1 differed from yours")
  }

  tab.click("Walks")
  expect rows(tab, "walks") == [
    "Apr 7, 2025 Ada 6 0 Complete",
    "Apr 7, 2025 Ada 6 0 Set aside Another device's differing copy.",
  ]
  tab.visit(walk_address)
  expect tab.texts(css(".tile"))[..2] == ["101 9*", "102 5"]
}

test "a file that's damaged, or is for another layout, is refused" {
  tab = open_with(small_trial(), small_year)
  good = save_backup(tab)
  expect open_file(tab, good[..good.size / 2]).starts_with("That file isn't a score book's backup.")
  expect open_file(tab, good.replace(`"grass":0`, `"grass":1`))
    .starts_with("That backup's layout doesn't match")
  tab.click("Walks")
  expect heading(tab) == "8 walks by 2 raters"
}

test "the spreadsheet has a row for each mark" {
  tab = open_with(small_trial(), small_year, "/?view=trial")
  tab.click("Export scores as CSV")
  file = tab.downloads()[0]
  expect file.name == "Test trial 2027-03-01.csv" and file.text().lines().size == 49
  expect file.text().lines()[3] == "2025-04-07,Ada,103,1,3,Rye,7,7,no,"
}
