import csv
import test_tabs { css }
import ../helpers { by_ada, heading, open_with, rows, small_trial, small_year, two_like_rows }

with test_tabs

test "a grass's page has its standing, its lead on each walk and its scores" {
  tab = open_with(small_trial(), small_year)
  tab.click("Rye")
  expect tab.texts(css("#summary"))
    == ["Ranked 2 of 3, with a typical score of 5.5, from 16 scores on 8 walks."]

  // The walks' levels are 5, 4, 5.5 and 3.5 for Ada, and two more for Bo.
  expect rows(tab, "scores") == [
    "Dec 2, 2025 Bo 5 5 −0.5",
    "Dec 1, 2025 Ada 3 3 −0.5",
    "Oct 7, 2025 Bo 8 8 +0.5",
    "Oct 6, 2025 Ada 6 6 +0.5",
    "Jul 8, 2025 Bo 4 4 −2.0",
    "Jul 7, 2025 Ada 2 2 −2.0",
    "Apr 8, 2025 Bo 9 9 +2.0",
    "Apr 7, 2025 Ada 7 7 +2.0",
  ]
  expect (tab.attribute(css(".picked path"), "d") else "").starts_with("M0,0h0 L0.4,0 L38,100")
  expect tab.texts(css(".tick")) == ["May 2025", "Jul 2025", "Sep 2025", "Nov 2025"]
}

test "a skip and a corrected score are shown as they were entered" {
  tab = open_with(small_trial(), [("2025-04-07", "Ada", "657 7x5")], "/?grass=0")
  expect tab.texts(css("#summary")) == ["Not ranked, with only 1 score on 1 walk."]
  tab.click("Apr 7, 2025")
  tab.click("Plot 101: 6")
  tab.click("Score 8")
  tab.back()
  expect rows(tab, "scores") == ["Apr 7, 2025 Ada 6 8 skipped –"]
  expect tab.texts(css("del")) == ["6"]
}

test "an address that names nothing shows the standings" {
  tab = open_with(
    small_trial(),
    small_year,
    each("/?grass=3", "/?grass=-1", "/?walk=gone", "/?view=x"),
  )
  expect heading(tab) == "Bent holds up through every season"
}

test "a plot that's set aside counts for nothing, and its scores are still shown and exported" {
  tab = open_with(two_like_rows(), by_ada([("04-01 04-08 04-15", "864 864")]), "/?view=plots")
  tab.click("Plot 201")
  tab.click("Set this plot aside")
  tab.visit("/?grass=0")
  expect tab.texts(css("#summary")) == ["Not ranked, with only 3 scores on 3 walks."]
  expect tab.texts(css("#scores th"))[2..4] == ["Plot 101", "Plot 201 (set aside)"]
  expect rows(tab, "scores") == [15, 8, 1].map(date => "Apr {date}, 2025 Ada 8 8 –")

  tab.visit("/?view=trial")
  tab.click("Export scores as CSV")
  exported = csv.rows(tab.downloads()[0].text(), ',')
  expect exported[0][8] == "set aside" and exported[1..].size == 18
  expect exported.filter(row => row[8] == "yes").map(row => row[2]) == ["201", "201", "201"]
}
