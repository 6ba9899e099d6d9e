import test_tabs { BrowserTab, becomes_true, css, role }
import ../helpers {
  Walked, by_ada, heading, open_with, picked, rows, style, two_like_rows, with_traits,
}
import ../rules/helpers as rule_helpers { trial_of }
import ../rules/trial { Trial }

with test_tabs

fn bent_and_rye() -> Trial { trial_of("Bent, Bent, Rye, Rye") }

// These are walks of `bent_and_rye`. The first two show that Bo gives two points more than Ada.
const ada_then_bo: List<Walked> = [
  ("2025-03-03", "Ada", "55 33"), ("2025-03-04", "Bo", "77 55"),
  ("2025-06-01", "Ada", "77 55"), ("2025-06-21", "Ada", "77 55"),
  ("2025-07-11", "Ada", "33 44"), ("2025-07-21", "Ada", "33 44"),
  ("2025-08-10", "Bo", "77 77"), ("2025-09-09", "Bo", "77 77"),
]

fn record(tab: BrowserTab, first: Str, last: Str) {
  tab.click("Record a drought")
  tab.type("First dry day", first)
  tab.type("Last dry day", last)
  tab.click("Record")
}

// Opens Drought, and records one that begins on 1 July 2025.
fn open_drought(
  walks: [Walked],
  trial: Trial = two_like_rows(),
  until: Str = "2025-07-31",
) -> BrowserTab {
  tab = open_with(trial, walks, "/?view=drought")
  expect heading(tab) == "No drought has been recorded"
  record(tab, "2025-07-01", until)
  tab
}

const mid_august = "2025-08-15"

test "the table and the chart show recovery with the raters' leans taken out" {
  tab = open_drought(ada_then_bo, trial: bent_and_rye())
  tab.reload()
  expect heading(tab) == "Bent and Rye came out of the drought best"
  expect tab.count(css(".alert")) == 0
  expect rows(tab, "recovery")
    == ["Bent 8.0 4.0 6.0 −2.0 −4.0 Not by day 40", "Rye 6.0 5.0 6.0 0.0 −1.0 By day 10"]

  // The chart is 100 days wide, and runs from 4 points to 8.
  tab.click("Pick out Rye")
  expect tab.attribute(css(".picked path"), "d") == "M0,0h0 L20,0 L40,100 L50,100 L70,50 L100,50"
  expect style(tab, css(".drought")) == "left:30%;width:30%"
}

test "raters who can't be compared get a warning" {
  tab = open_drought(ada_then_bo[2..], trial: bent_and_rye())
  expect tab.has_text(css(".alert"), "There's no lean yet for Ada and Bo")
}

test "a drought that has just ended, or that nobody walked, isn't judged" {
  tab = open_drought(ada_then_bo[..7], trial: bent_and_rye())
  expect heading(tab) == "Too few walks to judge this drought yet"
  expect rows(tab, "recovery")[0] == "Bent 8.0 4.0 – – −4.0 Not by day 10"
  expect picked(tab).is_empty()
  record(tab, "2020-07-01", "2020-07-01")
  expect tab.count(css("#recovery")) == 0
  tab.click("Jul 1 to Jul 31, 2025")
  expect tab.count(css("#recovery")) == 1
}

test "a drought needs two days in order, which no other has" {
  tab = open_drought(ada_then_bo, trial: bent_and_rye())
  for (first, last, problem) in [
    ("2025-09-01", "", "Give both days."),
    ("2025-09-02", "2025-09-01", "A drought can't end before it begins."),
    ("2025-07-31", "2025-08-05", "Another drought already covers some of those days."),
  ] {
    record(tab, first, last)
    expect tab.is_visible(problem)
    tab.click("Cancel")
  }
}

test "forgetting a drought can be undone" {
  tab = open_drought(ada_then_bo, trial: bent_and_rye())
  tab.click("Forget this drought")
  expect heading(tab) == "No drought has been recorded"
  tab.click("Undo")
  expect heading(tab) == "Bent and Rye came out of the drought best"
}

// Two walks before July's drought, two in it, two after it, and then one on the day after its end.
const dates: [Str] = [
  "2025-06-10", "2025-06-24", "2025-07-15", "2025-07-29", "2025-08-14", "2025-08-28", "2025-08-01",
]

// `scores` has a word for each of those dates, with what Ada gave the grasses in both rows.
fn on_dates(scores: Str) -> List<Walked> {
  words = scores.words().list()
  by_ada(List.filled_by(words.size, at => (dates[at], words[at].repeat(2))))
}

fn names(tab: BrowserTab) -> List<Text> { tab.texts(css("#recovery a.grass")) }

test "the best grass has the highest After, and isn't the one that had nothing to lose" {
  tab = open_drought(on_dates("871 871 641 641 751 761"))
  expect heading(tab) == "Bent came out of the drought best"
  expect names(tab) == ["Bent", "Fescue", "Rye"]
  expect picked(tab) == ["Bent", "Rye"]
  tab.click("Net change")
  expect names(tab) == ["Fescue", "Bent", "Rye"]
}

test "grasses with the same After share the heading" {
  tab = open_drought(on_dates("872 872 642 642 772 772"))
  expect heading(tab) == "Bent and Fescue came out of the drought best"
  expect names(tab) == ["Bent", "Fescue", "Rye"]
}

test "a grass needs no Before to be the best" {
  tab = open_drought(on_dates("xxx xxx 641 641 578 578"))
  expect heading(tab) == "Rye came out of the drought best"
}

test "a grass with no After comes last, and isn't picked out as the lowest" {
  tab = open_drought(on_dates("875 875 643 643 x46 x46"))
  expect names(tab) == ["Rye", "Fescue", "Bent"]
  expect picked(tab) == ["Rye", "Fescue"]
}

test "more than three grasses that tie are counted" {
  tab = open_drought(on_dates("5555 ".repeat(6)), trial: trial_of("A,B,C,D\nA,B,C,D"))
  expect heading(tab) == "4 grasses came out of the drought equally well"
}

test "a grass that was dead before the drought isn't said to be back" {
  expect rows(open_drought(on_dates("871 871 641 641 751 761")), "recovery") == [
    "Bent 8.0 6.0 7.0 −1.0 −2.0 Not by day 28",
    "Fescue 7.0 4.0 5.5 −1.5 −3.0 Not by day 28",
    "Rye 1.0 1.0 1.0 0.0 0.0 Dead before it",
  ]
}

test "a Before of exactly 2.0 isn't dead" {
  expect rows(open_drought(on_dates("872 872 642 642 772 772")), "recovery") == [
    "Bent 8.0 6.0 7.0 −1.0 −2.0 Not by day 28",
    "Fescue 7.0 4.0 7.0 0.0 −3.0 By day 14",
    "Rye 2.0 2.0 2.0 0.0 0.0 By day 14",
  ]
}

test "a grass that came back and ended 2.0 or more below its Before fell again" {
  expect rows(open_drought(on_dates("777 777 755 755 266 156 777")), "recovery") == [
    "Fescue 7.0 5.0 6.0 −1.0 −2.0 Fell again by day 28",
    "Rye 7.0 5.0 6.0 −1.0 −2.0 By day 1",
    "Bent 7.0 7.0 2.0 −5.0 0.0 Fell again by day 28",
  ]
}

test "dead grasses and those that fell again sort with those that have no day of recovery" {
  tab = open_drought(on_dates("771 771 551 551 751 171"))
  tab.click("Back to within 0.5")
  expect names(tab) == ["Fescue", "Bent", "Rye"]
  expect tab.texts(css("#recovery td .muted")) == ["Fell again by day 28", "Dead before it"]
}

test "a drought's readings can be read without a mouse" {
  tab = open_drought(ada_then_bo, trial: bent_and_rye())
  tab.press_in(role(:img, "Bent on Jun 1, 2025 (Ada): 8.0"), "end")
  expect tab.is_focused(role(:img, "Bent on Sep 9, 2025 (Bo): 6.0"))
  expect becomes_true(2s, () => tab.texts(role(:tooltip)) == ["Bent on Sep 9, 2025 (Bo): 6.0"])
}

test "if every grass died, none came out best" {
  tab = open_drought(on_dates("876 876 111 111 111 111"))
  expect heading(tab) == "No grass came through the drought"
  expect names(tab) == ["Bent", "Fescue", "Rye"]
}

test "an After of exactly 2.0 can be the best" {
  expect heading(open_drought(on_dates("876 876 111 111 211 211")))
    == "Bent came out of the drought best"
}

test "a strict rater's 1s don't make a living Before" {
  // April shows that Bo's lean is −2.0.
  tab = open_drought([
    ("2025-04-01", "Ada", "874 874"), ("2025-04-02", "Bo", "652 652"),
    ("2025-04-03", "Cy", "874 874"),
    (dates[0], "Bo", "651 651"), (dates[1], "Bo", "651 651"),
    (dates[2], "Ada", "641 641"), (dates[3], "Ada", "641 641"),
    (dates[4], "Ada", "871 871"), (dates[5], "Ada", "871 871"),
  ])
  expect rows(tab, "recovery") == [
    "Bent 8.0 6.0 8.0 0.0 −2.0 By day 14",
    "Fescue 7.0 4.0 7.0 0.0 −3.0 By day 14",
    "Rye 1.0 1.0 1.0 0.0 0.0 Dead before it",
  ]
}

test "a grass that came back and ended dead fell again, however small the drop" {
  tab = open_drought([
    (dates[0], "Ada", "873 872"), (dates[1], "Ada", "873 872"),
    (dates[2], "Ada", "652 652"), (dates[3], "Ada", "652 652"),
    (dates[4], "Ada", "872 872"), (dates[5], "Ada", "871 871"),
  ])
  expect rows(tab, "recovery")[2] == "Rye 2.5 2.0 1.5 −1.0 −0.5 Fell again by day 28"
}

fn ending_with(october: Str) -> BrowserTab {
  open_drought(
    by_ada([("06-10 06-20 08-20 08-27 09-03", "864 864"), ("10-04 10-11", october)]),
    until: mid_august,
  )
}

test "a grass that ended dead isn't the best, and keeps its place in the table and the chart" {
  tab = ending_with("164 164")
  expect heading(tab) == "Fescue came out of the drought best"
  expect rows(tab, "recovery")[0] == "Bent 8.0 – 8.0 0.0 – Fell again by day 57"
  expect picked(tab) == ["Bent", "Rye"]
  expect tab.has_text(css("hgroup"), "One whose last reading is under 2.0 is never the best.")
}

test "a last reading of exactly 2.0 can be the best" {
  expect heading(ending_with("264 264")) == "Bent came out of the drought best"
}

test "if every grass ended dead, none came through, whatever its After" {
  expect heading(ending_with("111 111")) == "No grass came through the drought"
}

test "nothing but 8s is a Before of 8.0, so a reading of 7.5 is back" {
  tab = open_drought(
    by_ada([("06-10 06-20", "85 84"), ("08-20 09-08", "85 74")]),
    trial: trial_of("Bent, Fescue\nBent, Fescue"),
    until: mid_august,
  )
  expect rows(tab, "recovery")[0] == "Bent 8.0 – 7.5 −0.5 – By day 5"
}

test "a grass that was skipped on the bad days isn't dead before the drought" {
  tab = open_drought(
    by_ada([("05-05 05-12 08-20 08-27", "576 576"), ("06-10 06-17 06-24", "x32 x32")]),
    until: mid_august,
  )
  expect rows(tab, "recovery")
    == ["Fescue 3.0 – 7.0 +4.0 – By day 5", "Rye 2.0 – 6.0 +4.0 – By day 5", "Bent – – 5.0 – – –"]
  expect tab.screen().contains("or that the figure would be more than 0.5 outside its own readings")
}

fn skipping_bent(autumn: Str) -> BrowserTab {
  open_drought(
    by_ada([("06-10 06-20", "765 765"), ("08-20 08-27", "322 322"), ("09-20 09-27 10-04", autumn)]),
    until: mid_august,
  )
}

test "a grass that was skipped on the good days isn't the best" {
  tab = skipping_bent("x76 x76")
  expect heading(tab) == "Fescue came out of the drought best"
  expect rows(tab, "recovery") == [
    "Fescue 6.0 – 7.0 +1.0 – By day 36",
    "Rye 5.0 – 6.0 +1.0 – By day 36",
    "Bent 7.0 – – – – Not by day 12",
  ]
}

test "a figure that's just 0.5 above the grass's readings is given" {
  tab = skipping_bent("x32 x32")
  expect heading(tab) == "Bent came out of the drought best"
  expect rows(tab, "recovery")[0] == "Bent 7.0 – 3.5 −3.5 – Not by day 12"
}

test "a grass that skips leave with no figure has no row and no line" {
  tab = open_drought(
    by_ada([("08-20 08-27", "576 576"), ("09-03 09-10 09-17", "x32 x32")]),
    until: mid_august,
  )
  expect heading(tab) == "Fescue came out of the drought best"
  expect rows(tab, "recovery") == ["Fescue – – 3.0 – – –", "Rye – – 2.0 – – –"]
  expect tab.texts(css(".chip")) == ["Fescue", "Rye"] and tab.count(css(".trace")) == 2
}

test "each trait has its own best grass, and one that ended under 2.0 in it isn't that" {
  tab = open_drought(
    by_ada([
      ("06-10 06-20 08-20 08-27 09-03", "Quality: 468 468, Color: 861 861"),
      ("10-04 10-11", "Quality: 468 468, Color: 161 161"),
    ]),
    trial: with_traits(["Color"]),
    until: mid_august,
  )
  expect heading(tab) == "Rye came out of the drought best"
  tab.click(css(".segmented button", text: "Color"))
  expect heading(tab) == "Fescue came out of the drought best"
  expect rows(tab, "recovery") == [
    "Bent 8.0 – 8.0 0.0 – Fell again by day 57",
    "Fescue 6.0 – 6.0 0.0 – By day 5",
    "Rye 1.0 – 1.0 0.0 – Under 2.0 before it",
  ]
}

test "a forgotten drought doesn't come back over one that was recorded since" {
  tab = open_drought([], until: mid_august)
  tab.click("Forget this drought")
  record(tab, "2025-08-10", "2025-08-20")
  tab.click("Undo")
  expect tab.is_visible("Another drought now covers those days.")
  expect tab.texts(css("[aria-label=Droughts] button")) == ["Aug 10 to Aug 20, 2025"]
}
