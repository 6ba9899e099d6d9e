import test_tabs { BrowserTab, css, open_tab, role }
import ../helpers { create_trial, heading, open_with, rows, small_trial, small_year, start_walk }

with test_tabs

test "a trial made from a map is empty, is kept, and leaves the sample alone" {
  tab = open_tab("/")
  tab.click("set up your own")
  create_trial(tab, "North field", "Rye, Bent\nbent, Rie")
  tab.reload()
  expect heading(tab) == "North field"
  expect tab.texts(css(".tile")) == ["101 Rye", "102 Bent", "201 Bent", "202 Rie"]
  expect tab.texts(css("#plan-summary"))
    == ["3 grasses in 4 plots. There's only one plot of Rie and Rye."]
  tab.click("Walks")
  expect heading(tab) == "0 walks by 0 raters"
  tab.click("Trials")
  tab.click("Sample: lawn grasses")
  tab.click("Walks")
  expect heading(tab) == "63 walks by 5 raters"
}

test "a trial needs a name and two grasses, and what was typed is kept" {
  tab = open_tab("/?view=new_trial")
  create_trial(tab, "North field", "Rye")
  expect tab.has_text(role(:alert), "at least two grasses")
  create_trial(tab, " ", "Rye, Bent")
  expect tab.has_text(role(:alert), "Give the trial a name.")
  expect tab.value(css("textarea")) == "Rye, Bent"
}

test "the lots that were shown are the ones that are kept" {
  tab = open_tab("/?view=new_trial")
  tab.click("Draw lots for me")
  tab.type("Name", "Lots")
  tab.type(css("textarea"), "A\nB\nC\nD\nE")
  first = tab.texts(css(".tile"))
  tab.click("Draw again")
  second = tab.texts(css(".tile"))
  expect first.size == 15 and first != second
  tab.click("Create the trial")
  expect heading(tab) == "Lots" and tab.texts(css(".tile")) == second
}

test "the settings change the seasons and the route, and a grass keeps its scores when it's renamed" {
  tab = open_with(small_trial(), small_year, "/?view=trial")
  tab.type("Hemisphere", "Southern: summer is December to February")
  tab.type("Walking order", "Down and up the columns")
  tab.click("Rename a grass")
  for name in ["bent", " ", "Zoysia"] {
    expect tab.value("Name of Rye") == "Rye"
    tab.type("Name of Rye", name)
    tab.press("enter")
  }

  tab.click("Standings")
  expect rows(tab, "standings")[2] == "Zoysia 2 5.5 Weakest in winter 0.0 −1.0 +1.0 −2.0 16"
  start_walk(tab, "Cy")
  tab.press("5")
  expect tab.texts(css("#plot")) == ["Plot 201"]
}

test "a trial can be deleted until it has a score, even one from another tab" {
  tab = open_with(small_trial(), [], "/?view=trial")
  tab.click("Delete this unscored trial")
  if each(true, false) {
    other = open_tab("/")
    start_walk(other, "Ada")
    other.press("7")
    tab.click("Delete")
    expect heading(tab) == "Test trial" and not tab.is_visible("Delete this unscored trial")
  } else {
    tab.click("Delete")
    expect tab.is_visible("set up your own")
  }
}

test "each plot is drawn where it lies, with gaps left open" {
  tab = open_tab("/?view=new_trial")
  tab.type(css("textarea"), "Rye, -, Bent\n-, Bent, Rye")
  [a, b, c, d] = tab.bounding_boxes(css(".tile")) else panic("there are four plots")
  expect a.y == b.y and b.y < c.y and c.y == d.y
  expect a.x < c.x and c.x < b.x and b.x == d.x
}

test "a field map that's being typed outlasts a look at another screen" {
  tab = open_tab("/?view=new_trial")
  tab.type(css("textarea"), "Rye, Bent")
  tab.click("Walks")
  tab.back()
  expect tab.value(css("textarea")) == "Rye, Bent"
}

test "all of a new trial is kept until it's created, however the screen is left" {
  set_time_limit(2m)
  tab = open_with(small_trial(), [], "/?view=new_trial")
  tab.type("Name", "South field")
  if each(true, false) {
    tab.type(css("textarea"), "A, B, -\nB, C, A")
  } else {
    tab.click("Draw lots for me")
    tab.type(css("textarea"), "A\nB\nC\nD\nE")
    tab.type("Plots of each grass", "2")
    tab.type("Plots in a row", "4")
    tab.click("Draw again")
  }

  plan = tab.texts(css(".tile"))
  match each(0..4) {
    0 => tab.reload()
    1 => tab.click("Walks")
    2 => start_walk(tab, "Ada")
    else => tab.close()
  }

  later = open_tab("/?view=new_trial")
  later.click("Create the trial")
  expect heading(later) == "South field" and later.texts(css(".tile")) == plan
  later.visit("/?view=new_trial")
  expect later.value("Name") == "" and later.value(css("textarea")) == ""
}
