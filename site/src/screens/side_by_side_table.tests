import json
import test_tabs { BrowserTab, becomes_true, css }
import ../helpers { by_ada, open_april, open_with, rows, small_trial, small_year, with_traits }
import ../rules/helpers as rule_helpers { trial_of }

with test_tabs

const usual = "Quality: 864 864, Color: 357 357"

fn exported(tab: BrowserTab) -> List<Text> {
  tab.click("Export as CSV")
  text = tab.downloads().last()?.text() else panic("a file was saved")
  text.replace("\u{feff}", "").lines().map(line => Text(line))
}

fn sort_by(tab: BrowserTab, title: Str) -> List<Text> {
  tab.click(css("#side-by-side th button", text: title))
  tab.texts(css("#side-by-side a"))
}

test "every grass has its score and rank in each trait, whichever is shown" {
  tab = open_april(usual, usual)
  tab.click(css(".segmented button", text: each("Quality", "Color")))
  expect rows(tab, "side-by-side") == ["Bent 8.0 1 3.0 3", "Fescue 6.0 2 5.0 2", "Rye 4.0 3 7.0 1"]
  expect exported(tab) == [
    "grass,Quality,Quality rank,Color,Color rank",
    "Bent,8.0,1,3.0,3",
    "Fescue,6.0,2,5.0,2",
    "Rye,4.0,3,7.0,1",
  ]
}

test "an unranked grass has a dash, is last in either direction, and is blank in the CSV" {
  tab = open_april(usual, "Quality: 864 864, Color: 357 35x")
  expect rows(tab, "side-by-side") == ["Bent 8.0 1 3.0 2", "Fescue 6.0 2 5.0 1", "Rye 4.0 3 – –"]
  expect sort_by(tab, "Color") == ["Bent", "Fescue", "Rye"]
  expect sort_by(tab, "Color") == ["Fescue", "Bent", "Rye"]
  expect sort_by(tab, "Color rank") == ["Fescue", "Bent", "Rye"]
  expect sort_by(tab, "Color rank") == ["Bent", "Fescue", "Rye"]
  expect exported(tab)[3] == "Rye,4.0,3,,"
}

test "it opens in Quality's order, with the unranked last" {
  tab = open_april(usual, "Quality: x49 x49, Color: 357 357")
  expect tab.texts(css("#side-by-side a")) == ["Rye", "Fescue", "Bent"]
}

test "it has every grass before any is ranked, and a trial with only Quality has no such table" {
  tab = open_with(with_traits(["Color"]), [])
  expect rows(tab, "side-by-side") == ["Bent – – – –", "Fescue – – – –", "Rye – – – –"]
  expect open_with(small_trial(), small_year).count(css("#side-by-side")) == 0
}

test "a long table is sorted as a whole, and exported as a whole" {
  var trial = trial_of(List.filled_by(30, at => "G{at.zero_pad(2)}").join(","))
  _ = trial.added_traits.add("Color")
  marks = "Quality: {"5".repeat(30)}, Color: x{"4".repeat(27)}93"
  tab = open_with(trial, by_ada([("04-01 04-02 04-03 04-04", marks)]))
  expect sort_by(tab, "Color rank")[..2] == ["G28", "G01"]
  tab.click(css("[aria-label='Pages of Side by side'] [aria-label='Next page']"))
  expect rows(tab, "side-by-side")[3..] == ["G29 5.0 1 3.0 29", "G00 5.0 1 – –"]
  expect exported(tab).size == 31
}

test "the columns follow the traits as another tab changes them" {
  tab = open_with(with_traits(["Disease", "Color"]), by_ada([("04-01 04-08", usual)]))
  expect sort_by(tab, "Color rank") == ["Rye", "Fescue", "Bent"]
  tab.store_file("trials/trial", json.encode(with_traits(["Color"])).bytes)
  expect becomes_true(10s, () => rows(tab, "side-by-side").has("Rye 4.0 3 7.0 1"))
}
