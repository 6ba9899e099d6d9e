import test_tabs { css, role }
import ../helpers {
  Walked, heading, open_with, pick_action, small_trial, small_year, style, two_like_rows,
}

with test_tabs

test "each rater's lean is shown, or the reason that it can't be" {
  tab = open_with(small_trial(), small_year + [("2025-05-05", "Cy", "111 111")], "/?view=raters")
  expect heading(tab) == "Bo gives 2.0 points more than Ada"
  expect tab.texts(css("#leans li")) == [
    "Ada 4 walks −1.0",
    "Bo 4 walks +1.0",
    "Cy 1 walk Not linked to the others by a shared week –",
  ]
  expect tab.count(css(".bar")) == 2 and tab.count(css("li:first-child .strict")) == 1
  expect style(tab, css(".strict")) == "width:50%"
}

test "the picture follows a cell through the polish" {
  // On that walk the level is 6, and Bent's usual lead is 1.5.
  tab = open_with(small_trial(), small_year, "/?view=raters")
  expect tab.attribute(role(:img, "Bent, Bo on Jul 8, 2025: 8.0"), "class") is some(classes)
    and classes.contains("score-8")
  for (stage, value) in [("As scored", "8.0"), ("Walks taken out", "+2.0"), ("Left over", "+0.5")] {
    tab.click(stage)
    expect tab.is_visible(role(:img, "Bent, Bo on Jul 8, 2025: {value}"))
  }
}

test "a grass that a walk skipped stays blank at every stage" {
  tab = open_with(small_trial(), small_year + [("2025-05-05", "Cy", "x55 5x5")], "/?view=raters")
  for stage in ["As scored", "Walks taken out", "Left over"] {
    tab.click(stage)
    expect (tab.count(css(".cell")), tab.count(css(".blank"))) == (26, 1)
  }
}

test "with no walks, there's nobody to compare" {
  expect heading(open_with(small_trial(), [], "/?view=raters")) == "No rater has a lean yet"
}

test "two crews that never share a week have no leans" {
  crews: List<Walked> = [("2026-04-06", "Cy", "657 765"), ("2026-04-07", "Di", "879 987")]
  expect heading(open_with(small_trial(), small_year + crews, "/?view=raters"))
    == "No rater has a lean yet"
}

test "a walk that's set aside isn't one of its rater's" {
  tab = open_with(small_trial(), small_year, "/?view=walks")
  pick_action(tab, "Bo on Dec 2, 2025", "Set it aside")
  tab.click("Raters")
  expect tab.texts(css("#leans li")) == ["Ada 4 walks −1.0", "Bo 3 walks +1.0"]
}

test "raters who give the same scores in one week score alike" {
  tab = open_with(
    two_like_rows(),
    [("2025-04-01", "Ada", "864 864"), ("2025-04-02", "Bo", "864 864")],
    "/?view=raters",
  )
  expect heading(tab) == "The raters score alike"
  expect tab.texts(css("#leans li")) == ["Ada 1 walk 0.0", "Bo 1 walk 0.0"]
}
