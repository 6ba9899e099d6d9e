import csv
import json
import random
import test_tabs { BrowserTab, becomes_true, css, open_tab, role, wait }
import ../helpers { asked, open_with, press_each, rows, small_trial, start_walk, text, with_traits }
import ../rules/helpers as rule_helpers { trial_of, walk_of }

with test_tabs

fn new_walk() -> BrowserTab {
  tab = open_with(small_trial(), [])
  start_walk(tab, "Ada")
  tab
}

test "the page advances in walking order, by button or by key" {
  tab = new_walk()
  expect text(tab, "plot") == "Plot 101"
  tab.click("Score 7")
  tab.click("Skip")
  tab.press("4")
  expect text(tab, "plot") == "Plot 203" and text(tab, "news") == "Plot 103: 4"
  expect text(tab, "progress") == "2 scored, 1 skipped, 3 not reached"
  press_each(tab, "s 9 1")
  expect tab.is_visible("That's every plot")
  tab.press("5")
  expect tab.texts(css(".tile")) == ["101 7", "102 –", "103 4", "201 1", "202 9", "203 –"]
}

test "the rater isn't shown which grass is which" {
  tab = new_walk()
  expect not small_trial().field.grasses.any(name => tab.screen().contains(name))
}

test "a zero, or a key that's held down, scores nothing" {
  tab = new_walk()
  tab.press("0")
  expect text(tab, "news").starts_with("There's no zero.")
  tab.key_down("6")
  tab.key_repeat("6")
  tab.key_up("6")
  expect text(tab, "progress") == "1 scored, 0 skipped, 5 not reached"
}

test "a partial walk is saved, and resumes where it stopped" {
  tab = new_walk()
  press_each(tab, "7 s 4")
  tab.reload()
  expect text(tab, "plot") == "Plot 203"
  expect tab.texts(css(".tile"))[..3] == ["101 7", "102 –", "103 4"]
}

test "a correction keeps the original, and returns to where the rater was" {
  tab = new_walk()
  press_each(tab, "7 6 5 left backspace 2")
  expect text(tab, "plot") == "Plot 203"
  tab.reload()
  tab.click("Plot 102: 2")
  expect tab.has_text(css("#place"), "Entered 6, then 2.")
  expect tab.texts(css(".tile"))[..3] == ["101 7", "102 2*", "103 5"]
}

test "plots that were passed by are offered at the end" {
  tab = new_walk()
  tab.click("Plot 203: not reached")
  press_each(tab, "5 right 5")
  tab.click("Go to the 4 plots not reached")
  press_each(tab, "6 6 6")
  expect text(tab, "plot") == "Plot 202"
}

test "two walks on the page are enough for standings" {
  tab = new_walk()
  press_each(tab, "6 4 2 4 6 2")
  tab.click("See the standings")
  start_walk(tab, "Bo")
  press_each(tab, "9 7 5 7 9 5")
  tab.click("See the standings")
  expect rows(tab, "standings").map(row => row.words().list()[..3].map(it => Text(it)).join(" "))
    == ["Bent 1 7.5", "Fescue 2 5.5", "Rye 3 3.5"]
}

test "a walk needs a rater, and a date that has come" {
  tab = open_with(small_trial(), [])
  start_walk(tab, " ")
  expect tab.has_text(role(:alert), "Say who is scoring")
  tab.type("Rater", "Ada")
  for (date, problem) in [("", "Give the date"), ("2027-03-02", "Mar 2, 2027 hasn't come yet.")] {
    tab.type("Date", date)
    tab.click("Start")
    expect tab.has_text(role(:alert), problem)
  }
}

test "a walk from another day says so" {
  tab = new_walk()
  expect tab.count(css(".alert")) == 0
  wait(24h)
  tab.reload()
  expect tab.has_text(css(".alert"), "This walk is from Mar 1, 2027.")
}

test "two tabs that score one walk by turns lose nothing" {
  first = new_walk()
  second = open_tab(first.address())
  for (tab, key, other, tile) in [
    (first, "7", second, "Plot 101: 7"),
    (second, "3", first, "Plot 101: 3"),
    (first, "8", second, "Plot 102: 8"),
  ] {
    tab.press(key)
    expect becomes_true(10s, () => other.is_visible(tile))
  }

  second.reload()
  second.click("Plot 101: 3")
  expect second.has_text(css("#place"), "Entered 7, then 3.")
  expect second.is_visible("Plot 102: 8")
}

test "a save that comes late doesn't erase another tab's score" {
  late = new_walk()
  other = open_tab(late.address())
  late.set_storage_full(true)
  late.press("7")
  late.set_storage_full(false)
  other.click("Plot 103: not reached")
  other.press("3")
  late.press("8")
  expect becomes_true(10s, () => late.texts(css(".tile"))[..3] == ["101 7", "102 8", "103 3"])
}

// Each plot's number with a mark that it was given, in any walk of the spreadsheet.
fn exported_marks(tab: BrowserTab) -> List<(Text, Text)> {
  tab.click("Export scores as CSV")
  text = tab.downloads().last()?.text() else panic("a file was saved")
  csv.rows(text, ',')[1..]
    .flat_map(row => row[7].split_text(" then ").map(it => (row[2], Text(it))))
}

test "however two tabs take turns, and whichever saves fail, every score is kept" {
  set_time_limit(3m)
  first = new_walk()
  tabs = [first, open_tab(first.address())]
  var rng = random.new(each(0..6)), entered = List<(Text, Text)>()

  // Each tab's last save works.
  for turn in 1..=8 {
    tab = tabs[if turn > 6 { turn - 7 } else { rng.below(2) }]
    plot = "{101 + rng.below(3)}"
    tab.set_storage_full(turn <= 6 and rng.chance(0.4))
    tab.click(css(".tile", showing: plot))
    tab.press("{turn}")
    tab.set_storage_full(false)
    entered.push((plot, "{turn}"))
  }

  reader = open_tab("/?view=trial")
  expect becomes_true(5s, () => Set.of(exported_marks(reader)) == Set.of(entered))
}

test "the rater is told if the browser can't save" {
  tab = new_walk()
  expect tab.is_visible("Saved as you go")
  tab.set_storage_full(true)
  tab.press("7")
  expect tab.is_visible("Not saved")
}

test "in a wide field, the map follows the rater" {
  tab = open_with(trial_of("A,B,".repeat(20)), [])
  start_walk(tab, "Ada")
  tab.resize(390, 800)
  for _ in 0..30 { tab.press("5") }
  expect 0.0 < tab.bounding_box("Plot 131: not reached").x < 350.0
}

fn walk_for_both() -> BrowserTab {
  tab = open_with(with_traits(["Color"]), [])
  start_walk(tab, "Ada", ["Color"])
  tab
}

test "a walk for two traits asks for each in turn, and is one walk in the log" {
  set_time_limit(2m)
  tab = walk_for_both()
  press_each(tab, "7 5 6 s 4")
  tab.reload()
  expect asked(tab) == "Color at Plot 103"
  tab.click("Back")
  expect asked(tab) == "Quality at Plot 103"
  tab.click("Score 5")
  expect asked(tab) == "Color at Plot 103" and text(tab, "news") == "Plot 103, Quality: 5"
  tab.click("Score 8")
  tab.click("Skip plot")
  expect asked(tab) == "Quality at Plot 202"
  expect text(tab, "progress") == "5 scored, 3 skipped, 4 not reached"
  expect tab.texts(css(".tile")) == ["101 7 5", "102 6 –", "103 5* 8", "201", "202", "203 – –"]

  tab.click("Done")
  expect rows(tab, "walks") == ["Mar 1, 2027 Ada Quality, Color 5 3 Partial"]
  tab.visit("/?view=trial")
  tab.click("Export scores as CSV")
  expect csv.rows(tab.downloads()[0].text(), ',')[1..]
      .map(it => [it[2], it[6], it[7], it[10]].join(","))
    == [
      "101,7,7,Quality", "101,5,5,Color", "102,6,6,Quality", "102,,skipped,Color",
      "103,5,4 then 5,Quality", "103,8,8,Color", "203,,skipped,Quality", "203,,skipped,Color",
    ]
}

test "Skip plot leaves a trait that has a mark, and a walk is complete when every trait has one" {
  set_time_limit(2m)
  tab = walk_for_both()
  press_each(tab, "7 left")
  tab.click("Skip plot")
  press_each(tab, "right 3 1 1 2 2 3 3 4 4")
  expect tab.is_visible("Plot 101: Quality 7, Color skipped")
  tab.click("Go to the 1 plot not finished")
  expect asked(tab) == "Quality at Plot 102"
  tab.click("Skip plot")
  expect tab.is_visible("That's every plot")
  tab.click("Plot 102: Quality skipped, Color 3")
  expect asked(tab) == "Quality at Plot 102"
  tab.click("Done")
  expect rows(tab, "walks") == ["Mar 1, 2027 Ada Quality, Color 10 2 Complete"]
}

test "a walk needs a trait, and asks for those that were ticked in the trial's order" {
  tab = open_with(with_traits(["Disease", "Color"]), [])
  start_walk(tab, "Ada", ["Quality"])
  expect tab.has_text(role(:alert), "Tick at least one trait") and tab.address() == "/"
  for name in ["Color", "Disease"] { tab.click(role(:checkbox, name)) }
  tab.click("Start")
  for step in ["Disease at Plot 101", "Color at Plot 101", "Disease at Plot 102"] {
    expect asked(tab) == step and tab.is_visible("1 is worst, and 9 is best")
    tab.press("0")
    expect not tab.screen().lower_ascii().contains("dead")
    tab.press("5")
  }
}

test "a trial with only Quality has no trait to tick or name" {
  tab = open_with(small_trial(), [])
  tab.click("Start a walk")
  expect tab.count(css("input[type=checkbox]")) == 0
  tab.type("Rater", "Ada")
  tab.click("Start")
  tab.press("5")
  expect not tab.screen().contains("Quality") and not tab.is_visible("Skip plot")
  expect tab.is_visible("1 is dead turf, and 9 is ideal")
}

test "two tabs that score different traits at once keep each score under its own" {
  set_time_limit(2m)
  late = walk_for_both()
  other = open_tab(late.address())
  late.set_storage_full(true)
  late.press("7")
  late.set_storage_full(false)
  press_each(other, "right 3")
  press_each(late, "right 8")
  for tab in [late, other] {
    expect becomes_true(10s, () => tab.texts(css(".tile"))[..2] == ["101 7 3", "102 8"])
  }
}

// Saves a walk as another tab would.
fn save_walk(tab: BrowserTab, marks: Str) {
  walk = walk_of(with_traits([]), "2025-04-01", "Ada", marks)
  tab.store_file("walks/walk", json.encode(walk).replace(walk.id, "walk").bytes)
}

test "the rater keeps their place when another tab changes the walk's traits" {
  tab = open_with(with_traits(["Color", "Disease"]), [])
  save_walk(tab, "Disease: 98.")
  tab.visit("/?walk=walk&plot=201")
  for (marks, left) in [("Disease: 98., Color: ..., Quality: ...", 16), ("Disease: 98.", 4)] {
    save_walk(tab, marks)
    expect becomes_true(10s, () => text(tab, "progress").ends_with(", {left} not reached"))
    expect asked(tab) == "Disease at Plot 201"
  }

  tab.press("5")
  expect text(tab, "news") == "Plot 201, Disease: 5"
}

test "if the trait that's being asked for comes off, the rater moves on to what has no mark" {
  tab = open_with(with_traits(["Color"]), [])
  save_walk(tab, "Quality: 864, Color: xx.")
  tab.visit("/?walk=walk&plot=103&trait=color")
  expect asked(tab) == "Color at Plot 103"
  save_walk(tab, "864")
  expect becomes_true(10s, () => asked(tab) == "Quality at Plot 203")
}
