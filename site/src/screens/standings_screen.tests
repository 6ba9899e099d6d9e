import json
import test_tabs { BrowserTab, css }
import ../helpers { heading, open_with_ada, picked, rows, two_like_rows }
import ../rules/helpers as rule_helpers { walk_of }
import ../rules/trial { Hemisphere, Trial }

with test_tabs

// There's a walk on the 15th of each month from 2024 to 2026. It gives Bent, Fescue and Rye 8, 6
// and 5, except from the month `first` to the month `last`, where it gives `scores`.
fn three_years(first: Str, last: Str, scores: Str, hemisphere: Hemisphere = :north) -> BrowserTab {
  months = List.filled_by(36, at => "{2024 + at / 12}-{(at % 12 + 1).zero_pad(2)}")
  open_with_ada(
    Trial { ..two_like_rows(), hemisphere },
    months.map(month => ("{month}-15", Text(if first <= month <= last { scores } else { "865" }))),
  )
}

test "a grass that has been dead for a year doesn't hold up, and keeps its figures" {
  tab = three_years("2026-01", "2026-12", "165")
  expect heading(tab) == "Fescue holds up through every season"
  expect rows(tab, "standings") == [
    "Bent 1 8.0 Fell away in winter 2025–26 +2.0 +2.0 +2.0 +2.0 72",
    "Fescue 2 6.0 Holds up 0.0 0.0 0.0 0.0 72",
    "Rye 3 5.0 Weakest in spring −1.0 −1.0 −1.0 −1.0 72",
  ]
  expect picked(tab) == ["Fescue"]
  expect tab.texts(css("#standings .badge")) == ["Holds up"]
}

test "in the south it's summer that spans the new year" {
  tab = three_years("2026-01", "2026-12", "165", hemisphere: :south)
  expect rows(tab, "standings")[0].contains("Fell away in summer 2025–26 +")
}

test "one season at exactly a point below the middle is falling away" {
  tab = three_years("2025-06", "2025-08", "567")
  expect heading(tab) == "Fescue holds up through every season"
  expect rows(tab, "standings")[0] == "Bent 1 8.0 Fell away in summer 2025 +2.0 +2.0 +2.0 +2.0 72"
}

test "one bad walk isn't falling away, even if it's all that its season has" {
  tab = three_years("2025-07", "2025-07", "165")
  expect heading(tab) == "Bent and Fescue hold up through every season"

  for date in ["2025-06-15", "2025-08-15"] {
    var walk = walk_of(two_like_rows(), date, "Ada", "865865")
    walk.set_aside(true)
    tab.store_file("walks/{walk.id}", json.encode(walk).bytes)
  }

  tab.reload()
  expect heading(tab) == "Bent and Fescue hold up through every season"
  expect rows(tab, "standings")[0] == "Bent 1 8.0 Holds up +2.0 +2.0 +2.0 +2.0 68"
}

test "a skipped year doesn't count against its grass" {
  tab = three_years("2026-01", "2026-12", "x65")
  expect heading(tab) == "Bent and Fescue hold up through every season"
}

test "the middle of a single season is that of the grasses that it ranks" {
  tab = three_years("2025-06", "2025-08", "86x")
  expect rows(tab, "standings")[1] == "Fescue 2 6.0 Fell away in summer 2025 0.0 0.0 0.0 0.0 72"
}
