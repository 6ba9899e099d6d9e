import json
import test_tabs { BrowserTab, css }
import ./helpers { choose_file, heading, open_with, small_trial }
import ./rules/backup { Backup }
import ./rules/helpers as rules_helpers { walk_of }

with test_tabs

fn scored_walk() -> Walk { walk_of(small_trial(), "2025-04-07", "Ada", "657 765") }

// The walk's scores are all still there, for anyone who mends the record.
fn torn_record() -> Text {
  json.encode(scored_walk()).strip_suffix("}") else panic("it's an object")
}

fn tear_walk(tab: BrowserTab) {
  tab.store_file("walks/{scored_walk().id}", torn_record().bytes)
}

test "a trial isn't deleted while a walk that can't be read may hold its scores" {
  tab = open_with(small_trial(), [], "/?view=trial")
  tear_walk(tab)
  tab.click("Delete this unscored trial")
  tab.click("Delete")
  expect tab.stored_file("trials/trial") is not none and heading(tab) == "Test trial"
  expect tab.has_text(css(".toast"), "A walk that can't be read may be this trial's, so it's kept.")
}

test "a backup doesn't write over a walk that can't be read" {
  tab = open_with(small_trial(), [], "/?view=trial")
  tear_walk(tab)
  file = json.encode(Backup { trial: small_trial(), walks: [scored_walk()] })
  choose_file(tab, "backup.json", file)
  expect tab.has_text(css(".toast"), "the file's version is kept too, set aside.")
  expect tab.stored_file("walks/{scored_walk().id}")?.text() == torn_record()
}

test "a backup of a trial that can't be read here isn't blamed for it" {
  tab = open_with(small_trial(), [])
  tab.store_file("trials/trial", "\{".bytes)
  tab.visit("/?view=trial")
  file = json.encode(Backup { trial: small_trial(), walks: [scored_walk()] })
  choose_file(tab, "backup.json", file)
  expect tab.has_text(css(".toast"), "This browser's own copy of that trial can't be read")
  expect tab.stored_file("trials/trial")?.text() == "\{"
}
