import json
import test_tabs { BrowserTab, css, open_tab, role }
import ../helpers {
  by_ada, heading, open_with, picked, rows, small_trial, small_year, style, two_like_rows,
}
import ../rules/helpers as rule_helpers { trial_of, walk_of }
import ../rules/trial { Hemisphere, Trial }

with test_tabs

test "the standings are those that were worked out by hand" {
  tab = open_with(small_trial(), small_year)
  expect heading(tab) == "Bent holds up through every season"
  expect tab.has_text(css("#summary"), "48 scores of 3 grasses")
  expect rows(tab, "standings") == [
    "Bent 1 7.0 Holds up 0.0 +2.0 +1.0 +1.0 16",
    "Fescue 2 5.5 Weakest in spring −1.0 0.0 −1.0 0.0 16",
    "Rye 2 5.5 Weakest in summer +1.0 −2.0 0.0 −1.0 16",
  ]
}

test "a season with one walk is left blank, and nobody holds up" {
  tab = open_with(small_trial(), small_year[..7])
  expect heading(tab) == "Still waiting for winter"
  expect rows(tab, "standings")[0].ends_with("Not yet proven 0.0 +2.0 +1.0 – 14")
}

test "a trial with no walks ranks nothing" {
  tab = open_with(small_trial(), [])
  expect heading(tab) == "No grass can be ranked yet"
  expect tab.count(css("#standings")) == 0
  expect tab.count(css("#unranked li"), showing: "Too few scores") == 3
}

test "one skip can leave a grass short of scores in a season" {
  tab = open_with(small_trial(), small_year[..7] + [("2025-12-02", "Bo", "765 5x6")])
  expect heading(tab) == "No grass has held up through every season"
  expect rows(tab, "standings")[0] == "Bent 1 7.0 Not yet proven 0.0 +2.0 +1.0 – 15"
}

test "the seasons' chart draws each lead, and picks out the grasses that are asked for" {
  tab = open_with(small_trial(), small_year)
  expect tab.texts(css(".rule")) == ["−2.0", "−1.0", "0.0", "+1.0", "+2.0"]
  expect tab.attribute(css(".picked path"), "d") == "M5,50h0 L35,0 L65,25 L95,25"
  expect style(tab, role(:img, "Bent in autumn: +1.0")) == "left:65%;top:25%"
  expect style(tab, css(".rule", text: "+1.0")) == "top:25%"
  expect style(tab, css(".tick", text: "Autumn")) == "left:65%"
  tab.click("Pick out Bent")
  tab.click("Pick out Rye")
  expect tab.attribute(css(".picked path"), "d") == "M5,25h0 L35,100 L65,50 L95,75"
}

test "a line isn't drawn across a season that has no standing" {
  tab = open_with(small_trial(), small_year[..2] + small_year[4..])
  for name in ["Fescue", "Rye"] { tab.click("Pick out {name}") }
  expect tab.attribute(css(".picked path"), "d") == "M5,50h0 M65,0h0 L95,0"
}

// There's a walk on the 15th of each month from 2024 to 2026. It gives Bent, Fescue and Rye 8, 6
// and 5, except from the month `first` to the month `last`, where it gives `scores`.
fn three_years(first: Str, last: Str, scores: Str, hemisphere: Hemisphere = :north) -> BrowserTab {
  months = List.filled_by(36, at => "{2024 + at / 12}-{(at % 12 + 1).zero_pad(2)}")
  open_with(
    Trial { ..two_like_rows(), hemisphere },
    by_ada(
      months.map(
        month => ("{month}-15", (if first <= month <= last { scores } else { "865" }).repeat(2))
      )
    ),
  )
}

test "a grass that has been dead for a year doesn't hold up, and keeps its figures" {
  tab = three_years("2026-01", "2026-12", "165")
  expect heading(tab) == "Fescue holds up through every season"
  expect rows(tab, "standings") == [
    "Bent 1 8.0 Fell away in winter 2025–26 +2.0 +2.0 +2.0 +2.0 72",
    "Fescue 2 6.0 Holds up 0.0 0.0 0.0 0.0 72",
    "Rye 3 5.0 Weakest in spring −1.0 −1.0 −1.0 −1.0 72",
  ]
  expect picked(tab) == ["Fescue"]
  expect tab.texts(css("#standings .badge")) == ["Holds up"]
}

test "in the south it's summer that spans the new year" {
  tab = three_years("2026-01", "2026-12", "165", hemisphere: :south)
  expect rows(tab, "standings")[0].contains("Fell away in summer 2025–26 +")
}

test "one season at exactly a point below the middle is falling away" {
  tab = three_years("2025-06", "2025-08", "567")
  expect heading(tab) == "Fescue holds up through every season"
  expect rows(tab, "standings")[0] == "Bent 1 8.0 Fell away in summer 2025 +2.0 +2.0 +2.0 +2.0 72"
}

test "one bad walk isn't falling away, even if it's all that its season has" {
  (july, form, holders) = each(
    ("265", "Holds up", "Bent and Fescue hold"),
    ("165", "Under 2.0 in summer 2025", "Fescue holds"),
  )
  tab = three_years("2025-07", "2025-07", july)
  expect heading(tab) == "Bent and Fescue hold up through every season"

  for date in ["2025-06-15", "2025-08-15"] {
    var walk = walk_of(two_like_rows(), date, "Ada", "865865")
    walk.set_aside(true)
    tab.store_file("walks/{walk.id}", json.encode(walk).bytes)
  }

  tab.reload()
  expect heading(tab) == "{holders} up through every season"
  expect rows(tab, "standings")[0] == "Bent 1 8.0 {form} +2.0 +2.0 +2.0 +2.0 68"
}

test "a skipped year doesn't count against its grass" {
  tab = three_years("2026-01", "2026-12", "x65")
  expect heading(tab) == "Bent and Fescue hold up through every season"
}

test "the middle of a single season is that of the grasses that it ranks" {
  tab = three_years("2025-06", "2025-08", "86x")
  expect rows(tab, "standings")[1] == "Fescue 2 6.0 Fell away in summer 2025 0.0 0.0 0.0 0.0 72"
}

// There's a walk on the 15th of each month from January 2025, for each of these scores in turn.
fn monthly(scores: [Str]) -> BrowserTab {
  months = List.filled_by(
    scores.size,
    at => ("{2025 + at / 12}-{(at % 12 + 1).zero_pad(2)}-15", scores[at].repeat(2)),
  )
  open_with(two_like_rows(), by_ada(months))
}

test "grasses that scored 1 all year don't hold up, though they're level with the middle" {
  tab = monthly(["711"; 12])
  expect heading(tab) == "Bent holds up through every season"
  expect rows(tab, "standings") == [
    "Bent 1 7.0 Holds up +6.0 +6.0 +6.0 +6.0 24",
    "Fescue 2 1.0 Under 2.0 in winter 2024–25 0.0 0.0 0.0 0.0 24",
    "Rye 2 1.0 Under 2.0 in winter 2024–25 0.0 0.0 0.0 0.0 24",
  ]
  expect picked(tab) == ["Bent"]
}

test "a mean of exactly 2.0 holds up, until one score is corrected to 1" {
  tab = monthly(["722"; 12])
  expect heading(tab) == "Bent, Fescue, and Rye hold up through every season"
  tab.click("Rye")
  tab.click("Jul 15, 2025")
  tab.click("Plot 103: 2")
  tab.click("Score 1")
  tab.visit("/")
  expect heading(tab) == "Bent and Fescue hold up through every season"
  expect rows(tab, "standings")[2] == "Rye 2 2.0 Under 2.0 in summer 2025 0.0 0.0 0.0 0.0 24"
}

test "if the whole trial dies, no grass holds up, and each keeps its figures" {
  tab = monthly(List.filled_by(24, month => if month < 17 { "864" } else { "111" }))
  expect heading(tab) == "No grass has held up through every season"
  expect rows(tab, "standings") == [
    "Bent 1 8.0 Under 2.0 in summer 2026 +2.0 +1.0 +1.0 +2.0 48",
    "Fescue 2 6.0 Under 2.0 in summer 2026 0.0 0.0 0.0 0.0 48",
    "Rye 3 4.0 Weakest in spring −2.0 −1.0 −1.0 −2.0 48",
  ]
}

// Two days in each season from spring 2025 to winter 2025–26.
const all_year = "04-01 04-15 07-01 07-15 10-01 10-15 2026-01-05 2026-01-15"

fn a_good_year_and(dates: Str, marks: Str) -> BrowserTab {
  open_with(two_like_rows(), by_ada([(all_year, "864 864"), (dates, marks)]))
}

test "a grass that's dead on a season's only walk doesn't hold up, and keeps its rank" {
  tab = a_good_year_and("2026-04-01 2026-07-01 2026-10-01", "164 164")
  expect heading(tab) == "Fescue holds up through every season"
  expect rows(tab, "standings")[0].starts_with("Bent 1 8.0 Under 2.0 in spring 2026 +")
}

test "one score in a season is too few to be under 2.0" {
  tab = a_good_year_and("2026-04-01", "164 ...")
  expect heading(tab) == "Bent and Fescue hold up through every season"
  expect rows(tab, "standings")[0].starts_with("Bent 1 8.0 Holds up +")
}

test "nothing but 9s is a Score of 9.0" {
  tab = open_with(trial_of("Bent, Fescue\nBent, Fescue"), by_ada([("06-10 06-20", "95 94")]))
  expect rows(tab, "standings")
    == ["Bent 1 9.0 Not yet proven – +2.3 – – 4", "Fescue 2 4.5 Weakest in summer – −2.3 – – 4"]
}

test "the sample's Scores are rounded once" {
  expect rows(open_tab("/"), "standings")[..3].map(row => row.words().list()[..3].join(" "))
    == ["Bellwether 1 6.5", "Kestrel 1 6.5", "Ironside 3 6.2"]
}

// Poa's three scores on the 15th are shared only with Rye, which has too few.
fn poa_beside_rye(address: Str) -> BrowserTab {
  open_with(
    trial_of("Bent, Fescue, Poa, Rye\nBent, Fescue, Poa, Poa"),
    [
      ("2025-04-01", "Ada", "659x 65xx"),
      ("2025-04-08", "Ada", "65xx 65xx"),
      ("2025-04-15", "Ada", "xx34 xx33"),
    ],
    address,
  )
}

test "a grass doesn't come first on one score" {
  tab = poa_beside_rye("/")
  expect rows(tab, "standings")
    == ["Bent 1 6.0 Not yet proven +0.5 – – – 4", "Fescue 2 5.0 Weakest in spring −0.5 – – – 4"]
  expect tab.texts(css("#unranked li"))
    == ["Poa 4 scores on 2 walks Too few scores", "Rye 1 score on 1 walk Too few scores"]
}

test "a grass's own page says why its four scores are too few" {
  expect poa_beside_rye("/?grass=2").texts(css("#summary")) == [
    "Not ranked. It has 4 scores on 2 walks, but too few are from walks that also scored a grass with enough.",
  ]
}

test "grasses with enough scores that no walk links to the rest are said to be unlinked" {
  tab = open_with(trial_of("A,B,C,X,Y\nA,B,C,X,Y"), [
    ("2025-04-01", "Ada", "654.. 654.."), ("2025-04-08", "Ada", "654.. 654.."),
    ("2025-04-02", "Ada", "...98 ...98"), ("2025-04-09", "Ada", "...98 ...98"),
  ])
  expect tab.texts(css("#unranked li")) == [
    "X 4 scores on 2 walks Not linked to the rest",
    "Y 4 scores on 2 walks Not linked to the rest",
  ]
}

fn five_grasses_all_year(scores: Str) -> BrowserTab {
  open_with(
    trial_of("Bent, Fescue, Poa, Rye, Zoysia\n".repeat(2)),
    by_ada([(all_year, scores.repeat(2))]),
  )
}

test "five grasses that hold up are counted" {
  tab = five_grasses_all_year("66666")
  expect heading(tab) == "5 grasses hold up through every season"
  expect rows(tab, "standings") == ["Bent", "Fescue", "Poa", "Rye", "Zoysia"].map(
    it => "{it} 1 6.0 Holds up 0.0 0.0 0.0 0.0 16"
  )
}

test "four grasses that hold up are named" {
  tab = five_grasses_all_year("66665")
  expect heading(tab) == "Bent, Fescue, Poa, and Rye hold up through every season"
  expect rows(tab, "standings")[4] == "Zoysia 5 5.0 Weakest in spring −1.0 −1.0 −1.0 −1.0 16"
}
