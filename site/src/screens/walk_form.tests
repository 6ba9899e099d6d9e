import csv
import json
import test_tabs { BrowserTab, becomes_true, css, open_tab, role }
import ../helpers {
  Walked, asked, by_ada, open_file, open_with, pick_action, press_each, rows, save_backup,
  start_walk, two_like_rows, with_traits,
}
import ../rules/helpers as rule_helpers { day }
import ../rules/walk { Walk }

with test_tabs

const start_date = "Mar 1, 2027"
const april = "Ada on Apr 1, 2025"

fn three_traits() -> BrowserTab { open_with(with_traits(["Color", "Disease"]), []) }

fn log(tab: BrowserTab) -> List<Text> {
  tab.visit("/?view=walks")
  rows(tab, "walks")
}

// The tab has to be on the log. Nothing here reloads the page, so a tab still knows what was scored
// in it.
fn open_form(tab: BrowserTab, walk: Str = "Ada on Mar 1, 2027", has_traits: Bool = true) {
  pick_action(
    tab,
    walk,
    if has_traits {
      "Change the rater, date, traits or note"
    } else {
      "Change the rater, date or note"
    },
  )
}

fn box(tab: BrowserTab, trait: Str) { tab.click(role(:checkbox, trait)) }

fn ticks(tab: BrowserTab) -> List<Str> {
  ["Quality", "Color", "Disease"].filter(trait => tab.is_checked(role(:checkbox, trait)))
}

fn toggle(tab: BrowserTab, trait: Str, walk: Str = "Ada on Mar 1, 2027") {
  open_form(tab, walk)
  box(tab, trait)
  tab.click("Save")
}

test "a trait that's ticked halfway joins the walk, and then joins an older copy of it" {
  set_time_limit(3m)
  tab = three_traits()
  start_walk(tab, "Ada")
  press_each(tab, "8 6 4")
  older = save_backup(tab)
  tab.visit("/?view=walks")
  toggle(tab, "Disease")
  tab.click(start_date)
  expect asked(tab) == "Disease at Plot 103"
  tab.press("2")
  expect asked(tab) == "Quality at Plot 203"
  press_each(tab, "4 2 6 8 8 9")
  expect tab.is_visible("Go to the 2 plots not finished")
  expect log(tab) == ["Mar 1, 2027 Ada Quality, Disease 10 0 Partial"]
  tab.click(start_date)
  for (step, score) in [("Disease at Plot 101", "9"), ("Disease at Plot 102", "8")] {
    expect asked(tab) == step
    tab.press(score)
  }

  expect log(tab) == ["Mar 1, 2027 Ada Quality, Disease 12 0 Complete"]

  office = open_tab("/", browser: "office")
  _ = open_file(office, older)
  expect log(office) == ["Mar 1, 2027 Ada Quality 3 0 Partial"]
  expect open_file(office, save_backup(tab)) == "0 walks added, and 1 brought up to date. ×"
  expect log(office) == ["Mar 1, 2027 Ada Quality, Disease 12 0 Complete"]
  merged = save_backup(office)
  expect open_file(office, older) == "0 walks added, and 0 brought up to date. ×"
  expect save_backup(office) == merged
}

fn walk_that_skips_color() -> BrowserTab {
  tab = three_traits()
  start_walk(tab, "Ada", ["Color"])
  press_each(tab, "8 s 6 s")
  tab
}

test "a trait that's unticked comes off the walk, and can then be removed from the trial" {
  set_time_limit(2m)
  tab = walk_that_skips_color()
  tab.visit("/?view=walks")
  toggle(tab, "Color")
  tab.reload()
  expect rows(tab, "walks") == ["Mar 1, 2027 Ada Quality 2 0 Partial"]
  tab.click(start_date)
  expect asked(tab) == "Quality at Plot 103" and not tab.is_visible("Skip plot")
  tab.visit("/?view=trial")
  tab.click("Export scores as CSV")
  expect csv.rows(tab.downloads()[0].text(), ',')[1..].map(row => "{row[2]} {row[6]} {row[10]}")
    == ["101 8 Quality", "102 6 Quality"]
  tab.click("Remove Color")
  expect tab.texts(css("#traits li")) == ["Quality 1 walk", "Disease 0 walks Remove"]
}

test "a backup doesn't bring back a trait that was unticked" {
  set_time_limit(2m)
  tab = walk_that_skips_color()
  before = save_backup(tab)
  tab.visit("/?view=walks")
  toggle(tab, "Color")
  expect open_file(tab, before) == "0 walks added, and 0 brought up to date. ×"
  expect log(tab) == ["Mar 1, 2027 Ada Quality 2 0 Partial"]
}

test "the ticks take effect on Save, and at least one must be ticked" {
  set_time_limit(2m)
  tab = three_traits()
  start_walk(tab, "Ada")
  tab.visit("/?view=walks")
  open_form(tab)
  box(tab, "Quality")
  tab.click("Save")
  expect tab.has_text(role(:alert), "Tick at least one trait")
  box(tab, "Disease")
  tab.click("Cancel")
  expect rows(tab, "walks") == ["Mar 1, 2027 Ada Quality 0 0 Partial"]

  open_form(tab)
  expect ticks(tab) == ["Quality"] and tab.count(css("#scored-traits")) == 0
  for trait in ["Color", "Quality"] { box(tab, trait) }
  tab.click("Save")
  tab.click(start_date)
  expect asked(tab) == "Color at Plot 101"
}

test "ticking a trait changes no other walk, and no figure" {
  set_time_limit(2m)
  walks: List<Walked> = [("2025-04-01", "Ada", "864 864"), ("2025-04-08", "Ada", "864 864")]
  tab = open_with(with_traits(["Color", "Disease"]), walks)
  before = rows(tab, "standings")
  tab.visit("/?view=walks")
  toggle(tab, "Color", april)
  expect rows(tab, "walks")
    == ["Apr 8, 2025 Ada Quality 6 0 Complete", "Apr 1, 2025 Ada Quality, Color 6 0 Partial"]
  tab.click("Standings")
  expect rows(tab, "standings") == before and before[0].starts_with("Bent 1 8.0")
  tab.click(css(".segmented button", text: "Color"))
  expect tab.texts(css("#unranked li"))
    == ["Bent", "Fescue", "Rye"].map(grass => "{grass} 0 scores on 0 walks Too few scores")
}

test "a trait that has had a score can't be unticked, even if that was corrected to a skip" {
  set_time_limit(2m)
  tab = three_traits()
  start_walk(tab, "Ada", ["Quality", "Color", "Disease"])
  press_each(tab, "5 left s s")
  tab.visit("/?view=walks")
  open_form(tab)
  expect ticks(tab) == ["Color", "Disease"]
  expect tab.is_disabled(role(:checkbox, "Color"))
    and tab.has_text(css("#scored-traits"), "always kept")
  box(tab, "Disease")
  tab.click("Save")
  expect rows(tab, "walks") == ["Mar 1, 2027 Ada Color 0 1 Partial"]
}

test "a trial with only Quality has nothing to tick, and its walks stay Quality's" {
  set_time_limit(2m)
  tab = open_with(two_like_rows(), [("2025-04-01", "Ada", each("864", "x.."))], "/?view=walks")
  open_form(tab, april, has_traits: false)
  expect tab.count(css("dialog input[type=checkbox]")) == 0
    and not tab.screen().lower_ascii().contains("trait")
  tab.type("Note", "Dew")
  tab.click("Save")
  expect rows(tab, "walks")[0].ends_with("Partial Dew")
  tab.visit("/?view=trial")
  expect tab.texts(css("#traits li")) == ["Quality 1 walk"]
}

fn comes_to_log(tab: BrowserTab, row: Str) -> Bool {
  becomes_true(10s, () => rows(tab, "walks") == ["{start_date} Ada {row}"])
}

test "the tab that skipped a trait doesn't bring its skips back once it has been unticked" {
  set_time_limit(2m)
  scorer = walk_that_skips_color()
  scorer.click("Done")
  other = open_tab("/?view=walks")
  editor = if each(true, false) { scorer } else { other }
  for row in ["Quality 2 0 Partial", "Quality, Color 2 0 Partial"] {
    toggle(editor, "Color")
    expect comes_to_log(scorer, row) and comes_to_log(other, row)
  }

  other.click(start_date)
  other.click("Plot 101: Quality 8, Color not reached")
  other.press("5")
  expect comes_to_log(scorer, "Quality, Color 3 0 Partial")
}

test "a score that another tab unticked without having heard of it comes back" {
  set_time_limit(2m)
  scorer = walk_that_skips_color()
  editor = open_tab("/?view=walks")
  editor.set_storage_full(true)
  toggle(editor, "Color")
  editor.set_storage_full(false)
  press_each(scorer, "4 7")
  expect comes_to_log(editor, "Quality 2 0 Partial")

  // This save works, and has no Color.
  toggle(editor, "Disease")
  expect comes_to_log(editor, "Quality, Color, Disease 4 2 Partial")
  expect becomes_true(
    10s,
    () => scorer.is_visible("Plot 103: Quality 4, Color 7, Disease not reached"),
  )
  expect asked(scorer) == "Quality at Plot 203"
}

test "an open form follows what other tabs score and tick" {
  set_time_limit(2m)
  scorer = walk_that_skips_color()
  (editor, other) = (open_tab("/?view=walks"), open_tab("/"))
  open_form(editor)
  box(editor, "Color")
  press_each(scorer, "4 7")
  expect becomes_true(10s, () => ticks(editor) == ["Quality", "Color"])
  other.visit("/?view=walks")
  toggle(other, "Disease")
  expect becomes_true(10s, () => ticks(editor) == ["Quality", "Color", "Disease"])
  editor.type("Note", "Dew")
  editor.click("Save")
  expect comes_to_log(other, "Quality, Color, Disease 4 2 Partial Dew")
}

// Two tabs on the log of a trial that has only Quality, and Ada's walk of 1 April.
fn two_logs() -> (BrowserTab, BrowserTab) {
  first = open_with(two_like_rows(), by_ada([("04-01", "864 864")]), "/?view=walks")
  (first, open_tab("/?view=walks"))
}

test "saving a form keeps the rater, date and note that another tab has changed meanwhile" {
  set_time_limit(2m)
  (first, second) = two_logs()
  open_form(first, april, has_traits: false)
  open_form(second, april, has_traits: false)
  second.type("Rater", "Bo")
  second.type("Date", "2025-05-05")
  second.type("Note", "Scalped by the mower")
  second.click("Save")
  bos = "May 5, 2025 Bo 6 0 Complete"
  expect becomes_true(10s, () => rows(first, "walks") == ["{bos} Scalped by the mower"])

  typed = each("", "Dew")
  if not typed.is_empty() { first.type("Note", typed) }
  first.click("Save")
  expect log(first) == ["{bos} {if typed.is_empty() { "Scalped by the mower" } else { typed }}"]
}

test "saving a form leaves a walk set aside, if another tab did that meanwhile" {
  set_time_limit(2m)
  (first, second) = two_logs()
  open_form(first, april, has_traits: false)
  first.type("Note", "Dew")
  pick_action(second, april, "Set it aside")
  expect becomes_true(10s, () => rows(first, "walks") == ["Apr 1, 2025 Ada 6 0 Set aside"])
  first.click("Save")
  expect log(first) == ["Apr 1, 2025 Ada 6 0 Set aside Dew"]
}

test "a name or a note that's tidied back to what it was isn't a change" {
  set_time_limit(2m)
  (first, second) = two_logs()
  open_form(first, april, has_traits: false)
  first.type("Rater", " Ada ")
  first.type("Note", " ")
  open_form(second, april, has_traits: false)
  second.type("Rater", "Bo")
  second.type("Note", "Mown")
  second.click("Save")
  expect becomes_true(10s, () => rows(first, "walks") == ["Apr 1, 2025 Bo 6 0 Complete Mown"])
  first.click("Save")
  expect log(first) == ["Apr 1, 2025 Bo 6 0 Complete Mown"]
}

test "a tick is dropped if another tab removes its trait from the trial" {
  set_time_limit(2m)
  tab = three_traits()
  start_walk(tab, "Ada")
  tab.visit("/?view=walks")
  open_form(tab)
  box(tab, "Color")
  open_tab("/?view=trial").click("Remove Color")
  expect becomes_true(10s, () => tab.count(css("dialog input[type=checkbox]")) == 2)
  tab.click("Save")
  expect log(tab) == ["Mar 1, 2027 Ada Quality 0 0 Partial"]
}

// What the form has for the rater, the date and the note, and whether Color is ticked.
type Entries = [Str; 4]

// Color has a skip if it's ticked, unless that was done in this form.
fn walk_from(entries: Entries, has_skip: Bool = true) -> Walk {
  traits: List<Text> = if entries[3] == "ticked" { ["quality", "color"] } else { ["quality"] }
  var walk = Walk("walk", "trial", traits, day(entries[1]), entries[0], entries[2])
  walk.enter("quality", 101, :scored(8))
  if has_skip { walk.enter("color", 101, :skipped) }
  walk
}

fn enter(tab: BrowserTab, field: Size, entries: Entries) {
  if field == 3 {
    box(tab, "Color")
  } else {
    tab.type(["Rater", "Date", "Note"][field], entries[field])
  }
}

test "a form saves just the field that was changed in it, and not one that was put back" {
  set_time_limit(3m)

  // A backup can bring a name and a note that the form would have tidied.
  opened: Entries = ["ADA", "2025-04-01", " Wet ", ""]
  mine: Entries = ["Cy", "2025-06-06", "Dew", "ticked"]
  theirs: Entries = if each(true, false) { ["Bo", "2025-05-05", "Mown", "ticked"] } else { opened }
  (field, is_put_back) = (each(0..4), each(false, true))

  tab = open_with(with_traits(["Color"]), [("2025-03-01", "Ada", "864")], "/?view=walks")
  tab.store_file("walks/walk", json.encode(walk_from(opened)).bytes)
  tab.reload()
  open_form(tab, "ADA on Apr 1, 2025")
  enter(tab, field, mine)
  if is_put_back { enter(tab, field, opened) }
  tab.store_file("walks/walk", json.encode(walk_from(theirs)).bytes)
  expect becomes_true(10s, () => rows(tab, "walks")[0].contains(theirs[0]))
  tab.click("Save")
  tab.reload()

  var expected = copy theirs
  if not is_put_back { expected[field] = mine[field] }
  expect json.try_decode<Walk>(tab.stored_file("walks/walk")?.text() else "")
    == walk_from(expected, has_skip: theirs[3] == "ticked")
}
