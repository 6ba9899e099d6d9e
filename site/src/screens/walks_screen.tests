import test_tabs { BrowserTab, css }
import ../helpers {
  Walked, heading, open_with, pick_action, rows, small_trial, small_year, start_walk,
}

with test_tabs

fn open_log() -> BrowserTab {
  walks: List<Walked> = [("2025-04-07", "Ada", "657 7x5"), ("2025-05-01", "Bo", "8x. ...")]
  open_with(small_trial(), walks, "/?view=walks")
}

test "the log has every walk, newest first, and opens one to carry on" {
  tab = open_log()
  expect heading(tab) == "2 walks by 2 raters"
  expect rows(tab, "walks") == ["May 1, 2025 Bo 1 1 Partial", "Apr 7, 2025 Ada 5 1 Complete"]
  tab.click("May 1, 2025")
  expect tab.texts(css("#plot")) == ["Plot 103"]
}

test "a rater's name can be put right, and takes its usual spelling" {
  tab = open_log()
  pick_action(tab, "Bo on May 1, 2025", "Change the rater, date or note")
  tab.type("Rater", " ADA ")
  tab.type("Date", "2025-03-01")
  tab.type("Note", "Dew")
  tab.click("Save")
  expect heading(tab) == "2 walks by 1 rater"
  expect rows(tab, "walks")[1] == "Mar 1, 2025 Ada 1 1 Partial Dew"
}

test "a walk that's set aside keeps its scores, and doesn't count until it's brought back" {
  tab = open_with(small_trial(), small_year, "/?view=walks")
  for (choice, status, headline) in [
    ("Set it aside", "Set aside", "Still waiting for winter"),
    ("Count it again", "Complete", "Bent holds up through every season"),
  ] {
    tab.click("Walks")
    pick_action(tab, "Bo on Dec 2, 2025", choice)
    expect rows(tab, "walks")[0] == "Dec 2, 2025 Bo 6 0 {status}"
    tab.click("Standings")
    expect heading(tab) == headline
  }
}

test "only a walk that never had a score can be discarded" {
  tab = open_log()
  start_walk(tab, "Cy")
  for key in ["7", "left", "s"] { tab.press(key) }
  tab.click("Done")
  start_walk(tab, "Di")
  tab.click("Done")

  tab.click("Actions for Cy on Mar 1, 2027")
  expect not tab.is_visible("Discard this empty walk")
  tab.press("escape")
  pick_action(tab, "Di on Mar 1, 2027", "Discard this empty walk")
  tab.reload()
  expect heading(tab) == "3 walks by 3 raters"
}
