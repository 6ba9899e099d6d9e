import test_tabs { BrowserTab, css, open_tab, role }
import ./helpers {
  Walked, create_trial, heading, open_with, press_each, rows, small_trial, small_year, start_walk,
  style, with_traits,
}
import ./rules/helpers as rule_helpers { july }

with test_tabs

test "a first visit shows the sample" {
  tab = open_tab("/")
  expect heading(tab) == "Bellwether, Ironside, and Tamarack hold up through every season"
  expect tab.texts(css("#unranked li"))
    == ["TF-207 6 scores on 2 walks Too few scores", "TF-311 2 scores on 1 walk Too few scores"]
}

test "the example in README.md runs as it's shown" {
  set_time_limit(2m)
  tab = open_tab("/")
  tab.click("Trials")
  tab.click("New trial")
  create_trial(tab, "North field", "Bent, Fescue, Rye\nRye, Bent, Fescue")
  for (rater, date, keys, headline) in [
    ("Ada", "2025-04-07", "6 4 2 4 6 2", "No grass can be ranked yet"),
    ("Bo", "2025-04-08", "9 7 5 7 9 5", "Still waiting for summer, autumn, and winter"),
  ] {
    tab.click("Start a walk")
    tab.type("Rater", rater)
    tab.type("Date", date)
    tab.click("Start")
    press_each(tab, keys)
    tab.click("See the standings")
    expect heading(tab) == headline
  }

  expect rows(tab, "standings") == [
    "Bent 1 7.5 Not yet proven +2.0 – – – 4",
    "Fescue 2 5.5 Not yet proven 0.0 – – – 4",
    "Rye 3 3.5 Weakest in spring −2.0 – – – 4",
  ]
  tab.click("Raters")
  expect heading(tab) == "Bo gives 3.0 points more than Ada"
}

test "a record that can't be read is reported, and left alone" {
  tab = open_with(small_trial(), small_year)
  expect tab.count(css(".alert")) == 0
  tab.store_file("walks/torn", "\{".bytes)
  tab.reload()
  expect tab.has_text(css(".alert"), "1 saved record can't be read.")
  expect tab.stored_file("walks/torn")?.text() == "\{"
}

test "if no trial can be read, one can still be set up" {
  tab = open_tab("/")
  tab.store_file("trials/sample", "\{".bytes)
  tab.reload()
  expect heading(tab) == "Lay out the field" and tab.count(css(".alert")) == 1
}

test "a link to a walk of another trial leads back to that trial" {
  tab = open_with(small_trial(), small_year, "/?walk=sample-2025-12-01")
  tab.click("Done")
  expect heading(tab) == "63 walks by 5 raters"
}

test "every screen fits a phone and a tablet" {
  set_time_limit(3m)
  tab = open_tab("/")
  tab.resize(each(360, 768), 740)
  for query in [
    "", "view=drought", "view=plots", "view=raters", "view=walks", "view=trial", "view=new_trial",
    "grass=1", "walk=sample-2025-12-01",
  ] {
    tab.visit("/?{query}")
    expect not tab.overflows_horizontally(css("html"))
  }
}

test "many traits, one with a long name, still fit a phone" {
  set_time_limit(3m)
  long = "Resistance".repeat(6)
  walks: List<Walked> = [("2025-04-01", "Ada", "Quality: 8, Color: 3")]
  tab = open_with(with_traits(["Color", "Density", "Brown patch", long]), walks)
  tab.resize(360, 740)
  tab.click(css(".segmented button", text: long))
  expect not tab.overflows_horizontally(css("html"))
  tab.visit("/?view=trial")
  expect not tab.overflows_horizontally(css("html"))
  start_walk(tab, "Bo", ["Color", long])
  for _ in 0..3 {
    tab.press("5")
    expect not tab.overflows_horizontally(css("html"))
  }

  tab.click("Done")
  expect not tab.overflows_horizontally(css("html"))
}

test "nothing that's clicked or typed at random breaks a trial with several traits" {
  set_time_limit(3m)
  walks: List<Walked> = [
    ("2025-04-01", "Ada", "Quality: 864 864, Color: 357 357"),
    ("2025-04-02", "Bo", "Color: 357 35x"),
  ]
  tab = open_with(with_traits(["Color", "Disease"]), walks, each("/", "/?view=trial"))
  tab.run_random_steps(40)
}

test "nothing that's clicked or typed at random breaks the page" {
  set_time_limit(3m)
  tab = open_with(
    small_trial(),
    small_year,
    each("/", "/?view=drought", "/?view=walks", "/?view=new_trial"),
  )
  tab.run_random_steps(40)
}

// Tabs through the screen. Wherever there's a tooltip, it goes along each row with the arrows.
fn tips_reached_by_keys(tab: BrowserTab) -> Set<Text> {
  var tips = Set<Text>()
  for _ in 0..tab.count(css("a, button, [tabindex='0']")) {
    tab.press("tab")
    while tab.count(css("[data-tip]:focus")) == 1 and tips.add(focused_tip(tab)) {
      tab.press("right")
      if not tips.has(focused_tip(tab)) { continue }
      tab.press("down")
      tab.press("home")
    }
  }

  tips
}

fn focused_tip(tab: BrowserTab) -> Text {
  "{tab.name_of(css(":focus"))}: {tab.attribute(css(":focus"), "data-tip") else ""}"
}

test "whatever a tooltip says, the keyboard can reach it" {
  set_time_limit(3m)
  tab = open_with(
    Trial { ..small_trial(), droughts: [july()] },
    small_year[..4] + [("2025-08-10", "Ada", "x42 2x4")],
    each("/", "/?view=drought", "/?view=plots", "/?view=raters", "/?grass=0"),
  )
  if tab.is_visible("Pick out Bent") and tab.count(css(".dot")) == 0 { tab.click("Pick out Bent") }
  if tab.count(css(".tile")) > 0 { tab.click("Plot 101") }
  tab.focus(css(".brand"))

  // The raters' initials only repeat what the cells below them say.
  tips = tab.count(css("main [data-tip]:not(.initials *)"))
  expect tips > 0 and tips_reached_by_keys(tab).size == tips
}
