import test_tabs { BrowserTab, css, role }
import ../helpers { Walked, by_ada, heading, open_with, rows }
import ../rules/helpers as rule_helpers { trial_of }

with test_tabs

// Plot 103 is 3, 2 and 4 points below the other Bent, and plot 202 has one wild score.
fn open_plots(count: Size = 3) -> BrowserTab {
  walks: List<Walked> = [
    ("2025-04-01", "Ada", "774 555"), ("2025-04-06", "Bo", "997 727"),
    ("2025-04-21", "Ada", "773 555"),
  ]
  open_with(trial_of("Bent, Bent, Bent\nRye, Rye, Rye"), walks[..count], "/?view=plots")
}

test "the map, the list and the chart show the plot that disagrees" {
  tab = open_plots()
  expect heading(tab) == "1 plot disagrees with the others of its grass"
  expect tab.texts(css(".tile b")) == ["0.0", "0.0", "−3.0", "0.0", "0.0", "0.0"]
  expect tab.texts(css("#odd li"))
    == ["Plot 103, Bent It's usually 3.0 points below the others. −3.0"]
  expect tab.attribute(css(".odd path"), "d") == "M0,0H100 M25,0V3.0 M50,0V2.0 M75,0V4.0"
  expect tab.attribute(css(".picked path"), "d") == "M0,75h0 L25,50 L100,100"
  expect tab.texts(css(".tick")) == ["Apr 1", "Apr 6", "Apr 11", "Apr 16", "Apr 21"]
  tab.click(css(".tile", showing: "202"))
  expect tab.is_visible(role(:img, "Bo gave 2 on Apr 6, 2025: −5.0"))
}

test "a stray score leads to its plot, where it can be corrected" {
  tab = open_plots()
  expect tab.texts(css("#strays li")) == ["Plot 202 got 2 from Bo Rye, Apr 6, 2025 −5.0"]
  tab.click("Plot 202 got 2 from Bo")
  tab.click("Score 7")
  tab.visit("/?view=plots")
  expect tab.count(css("#strays li")) == 0
}

test "a plot that's set aside leaves the standings, and can come back" {
  tab = open_plots()
  for (choice, scores) in [("Set this plot aside", "6"), ("Count this plot again", "9")] {
    tab.click("Plots")
    tab.click(choice)
    tab.click("Standings")
    expect rows(tab, "standings")[0].starts_with("Bent 1")
      and rows(tab, "standings")[0].ends_with(" {scores}")
  }
}

test "no plot is judged on two walks, or on none" {
  tab = open_plots(count: each(0, 2))
  expect heading(tab) == "Plots can be compared after 3 walks"
  tab.click(css(".tile", showing: "103"))
  expect tab.has_text(css("#plot-detail"), "Too few walks")
}

// Ada walks three rows of Bent and Fescue each week from 1 April.
fn weekly(marks: [Str]) -> BrowserTab {
  dates = ["04-01", "04-08", "04-15", "04-22", "04-29", "05-06", "05-13"]
  open_with(
    trial_of("Bent, Fescue\n".repeat(3)),
    by_ada(List.filled_by(marks.size, at => (dates[at], marks[at]))),
    "/?view=plots",
  )
}

const a_slip: [Str] = ["85 85 65", "85 85 65", "85 85 65", "15 85 65"]

test "a slip of the thumb is listed, though another plot of its grass disagrees" {
  tab = weekly(a_slip)
  expect tab.texts(css("#strays li")) == ["Plot 101 got 1 from Ada Bent, Apr 22, 2025 −5.0"]
  expect tab.texts(css("#odd li"))
    == ["Plot 301, Bent It's usually 2.0 points below the others. −2.0"]
  expect not tab.screen().contains("No other score")
}

test "so is one on the plot that disagrees, if it's far from that plot's usual gap" {
  expect weekly(a_slip + ["85 85 15"]).texts(css("#strays li")) == [
    "Plot 101 got 1 from Ada Bent, Apr 22, 2025 −5.0",
    "Plot 301 got 1 from Ada Bent, Apr 29, 2025 −7.0",
  ]
}

test "a plot that's always far out has no scores to check" {
  tab = weekly(["85 85 45"; 4])
  expect tab.texts(css("#odd .lead")) == ["−4.0"] and tab.count(css("#strays li")) == 0
  expect tab.screen().contains("a score is only listed if it's also 3.0 from that plot's own gap")
}

test "a plot that has lately gone wrong is listed above one with a smaller gap" {
  tab = weekly(List.filled(4, "75 75 73") + List.filled(3, "75 75 43"))
  expect heading(tab) == "2 plots disagree with the others of their grass"
  expect tab.texts(css("#odd li")) == [
    "Plot 301, Bent Lately it's been 3.0 points below the others. −3.0",
    "Plot 302, Fescue It's usually 2.0 points below the others. −2.0",
  ]
  expect tab.count(css("#strays li")) == 0
}
