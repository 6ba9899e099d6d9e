import csv
import random
import test_tabs { BrowserTab, becomes_true, css, open_tab, role, wait }
import ../helpers { open_with, rows, small_trial, start_walk }
import ../rules/helpers as rule_helpers { trial_of }

with test_tabs

fn new_walk() -> BrowserTab {
  tab = open_with(small_trial(), [])
  start_walk(tab, "Ada")
  tab
}

fn text(tab: BrowserTab, id: Str) -> Text { tab.texts(css("#{id}")).join("") }

fn press_each(tab: BrowserTab, keys: Str) {
  for key in keys.words() { tab.press(key) }
}

test "the page advances in walking order, by button or by key" {
  tab = new_walk()
  expect text(tab, "plot") == "Plot 101"
  tab.click("Score 7")
  tab.click("Skip")
  tab.press("4")
  expect text(tab, "plot") == "Plot 203" and text(tab, "news") == "Plot 103: 4"
  expect text(tab, "progress") == "2 scored, 1 skipped, 3 not reached"
  press_each(tab, "s 9 1")
  expect tab.is_visible("That's every plot")
  tab.press("5")
  expect tab.texts(css(".tile")) == ["101 7", "102 –", "103 4", "201 1", "202 9", "203 –"]
}

test "the rater isn't shown which grass is which" {
  tab = new_walk()
  expect not small_trial().field.grasses.any(name => tab.screen().contains(name))
}

test "a zero, or a key that's held down, scores nothing" {
  tab = new_walk()
  tab.press("0")
  expect text(tab, "news").starts_with("There's no zero.")
  tab.key_down("6")
  tab.key_repeat("6")
  tab.key_up("6")
  expect text(tab, "progress") == "1 scored, 0 skipped, 5 not reached"
}

test "a partial walk is saved, and resumes where it stopped" {
  tab = new_walk()
  press_each(tab, "7 s 4")
  tab.reload()
  expect text(tab, "plot") == "Plot 203"
  expect tab.texts(css(".tile"))[..3] == ["101 7", "102 –", "103 4"]
}

test "a correction keeps the original, and returns to where the rater was" {
  tab = new_walk()
  press_each(tab, "7 6 5 left backspace 2")
  expect text(tab, "plot") == "Plot 203"
  tab.reload()
  tab.click("Plot 102: 2")
  expect tab.has_text(css("#place"), "Entered 6, then 2.")
  expect tab.texts(css(".tile"))[..3] == ["101 7", "102 2*", "103 5"]
}

test "plots that were passed by are offered at the end" {
  tab = new_walk()
  tab.click("Plot 203: not reached")
  press_each(tab, "5 right 5")
  tab.click("Go to the 4 plots not reached")
  press_each(tab, "6 6 6")
  expect text(tab, "plot") == "Plot 202"
}

test "two walks on the page are enough for standings" {
  tab = new_walk()
  press_each(tab, "6 4 2 4 6 2")
  tab.click("See the standings")
  start_walk(tab, "Bo")
  press_each(tab, "9 7 5 7 9 5")
  tab.click("See the standings")
  expect rows(tab, "standings").map(row => row.words().list()[..3].map(it => Text(it)).join(" "))
    == ["Bent 1 7.5", "Fescue 2 5.5", "Rye 3 3.5"]
}

test "a walk needs a rater, and a date that has come" {
  tab = open_with(small_trial(), [])
  start_walk(tab, " ")
  expect tab.has_text(role(:alert), "Say who is scoring")
  tab.type("Rater", "Ada")
  for (date, problem) in [("", "Give the date"), ("2027-03-02", "Mar 2, 2027 hasn't come yet.")] {
    tab.type("Date", date)
    tab.click("Start")
    expect tab.has_text(role(:alert), problem)
  }
}

test "a walk from another day says so" {
  tab = new_walk()
  expect tab.count(css(".alert")) == 0
  wait(24h)
  tab.reload()
  expect tab.has_text(css(".alert"), "This walk is from Mar 1, 2027.")
}

test "two tabs that score one walk by turns lose nothing" {
  first = new_walk()
  second = open_tab(first.address())
  for (tab, key, other, tile) in [
    (first, "7", second, "Plot 101: 7"),
    (second, "3", first, "Plot 101: 3"),
    (first, "8", second, "Plot 102: 8"),
  ] {
    tab.press(key)
    expect becomes_true(10s, () => other.is_visible(tile))
  }

  second.reload()
  second.click("Plot 101: 3")
  expect second.has_text(css("#place"), "Entered 7, then 3.")
  expect second.is_visible("Plot 102: 8")
}

test "a save that comes late doesn't erase another tab's score" {
  late = new_walk()
  other = open_tab(late.address())
  late.set_storage_full(true)
  late.press("7")
  late.set_storage_full(false)
  other.click("Plot 103: not reached")
  other.press("3")
  late.press("8")
  expect becomes_true(10s, () => late.texts(css(".tile"))[..3] == ["101 7", "102 8", "103 3"])
}

// Each plot's number with a mark that it was given, in any walk of the spreadsheet.
fn exported_marks(tab: BrowserTab) -> List<(Text, Text)> {
  tab.click("Export scores as CSV")
  text = tab.downloads().last()?.text() else panic("a file was saved")
  csv.rows(text, ',')[1..]
    .flat_map(row => row[7].split_text(" then ").map(it => (row[2], Text(it))))
}

test "however two tabs take turns, and whichever saves fail, every score is kept" {
  set_time_limit(3m)
  first = new_walk()
  tabs = [first, open_tab(first.address())]
  var rng = random.new(each(0..6)), entered = List<(Text, Text)>()

  // Each tab's last save works.
  for turn in 1..=8 {
    tab = tabs[if turn > 6 { turn - 7 } else { rng.below(2) }]
    plot = "{101 + rng.below(3)}"
    tab.set_storage_full(turn <= 6 and rng.chance(0.4))
    tab.click(css(".tile", showing: plot))
    tab.press("{turn}")
    tab.set_storage_full(false)
    entered.push((plot, "{turn}"))
  }

  reader = open_tab("/?view=trial")
  expect becomes_true(5s, () => Set.of(exported_marks(reader)) == Set.of(entered))
}

test "the rater is told if the browser can't save" {
  tab = new_walk()
  expect tab.is_visible("Saved as you go")
  tab.set_storage_full(true)
  tab.press("7")
  expect tab.is_visible("Not saved")
}

test "in a wide field, the map follows the rater" {
  tab = open_with(trial_of("A,B,".repeat(20)), [])
  start_walk(tab, "Ada")
  tab.resize(390, 800)
  for _ in 0..30 { tab.press("5") }
  expect 0.0 < tab.bounding_box("Plot 131: not reached").x < 350.0
}
