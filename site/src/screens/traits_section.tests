import test_tabs { BrowserTab, css, role }
import ../helpers { Walked, open_with, pick_action, two_like_rows, with_traits }

with test_tabs

fn listed(tab: BrowserTab) -> List<Text> { tab.texts(css("#traits li")) }

fn add(tab: BrowserTab, name: Str) {
  tab.type("New trait", name)
  tab.click("Add trait")
}

test "traits keep the order they were added in, and a blank or repeated name is refused" {
  set_time_limit(2m)
  tab = open_with(two_like_rows(), [], "/?view=trial")
  for name in [" Disease ", "Color"] { add(tab, name) }
  expect tab.value("New trait") == "" and tab.count(css("form [role=alert]")) == 0
  for (name, problem) in [
    (" color ", "Color is already here."),
    (" ", "A trait needs a name."),
    ("QUALITY", "Quality is already here."),
  ] {
    add(tab, name)
    expect tab.has_text(role(:alert), problem)
  }

  tab.reload()
  expect listed(tab) == ["Quality 0 walks", "Disease 0 walks Remove", "Color 0 walks Remove"]
}

test "a trait can't be removed once a walk has it, even one that's set aside" {
  set_time_limit(2m)
  walks: List<Walked> = [("2025-04-01", "Ada", "Color: ...")]
  tab = open_with(with_traits(["Color", "Disease"]), walks, "/?view=walks")
  pick_action(tab, "Ada on Apr 1, 2025", "Set it aside")
  tab.visit("/?view=trial")
  expect listed(tab) == ["Quality 0 walks", "Color 1 walk", "Disease 0 walks Remove"]
  tab.click("Remove Disease")
  tab.reload()
  expect listed(tab) == ["Quality 0 walks", "Color 1 walk"]
}

test "a trait isn't removed while a walk that can't be read may have it" {
  tab = open_with(with_traits(["Color"]), [], "/?view=trial")
  tab.store_file("walks/torn", "\{".bytes)
  tab.click("Remove Color")
  expect tab.has_text(css(".toast"), "A walk that can't be read may have Color, so it's kept.")
  expect listed(tab).size == 2
}

test "if another tab saves the trial without a walk's trait, the trait is still there" {
  tab = open_with(two_like_rows(), [("2025-04-01", "Ada", "Color: 357")], "/?view=trial")
  expect listed(tab) == ["Quality 0 walks", "color 1 walk"]
  add(tab, "Color")
  expect listed(tab) == ["Quality 0 walks", "Color 1 walk"]
}
