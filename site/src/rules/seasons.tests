import random
import ./helpers { day, sheet_of, trial_of }

fn forms(trial: Trial, walks: [(Str, Str)]) -> List<Form> {
  sheets = walks.map(((date, marks)) => sheet_of(trial, date, "Ada", marks))
  seasons = Seasons.of(trial, sheets + sheets)
  List.filled_by(trial.field.grasses.size, grass => seasons.form(grass))
}

const year: [(Str, Str)] = [
  ("2026-03-01", "77 99 55"), ("2026-08-31", "66 22 77"),
  ("2026-09-01", "88 55 66"), ("2027-02-28", "55 44 11"),
]

test "holding up means never falling below the middle" {
  expect forms(trial_of("A,A,B,B,C,C"), year) == [:holds_up, :slips(:summer), :slips(:winter)]
}

test "a grass can't hold up through a season that nobody scored" {
  expect forms(trial_of("A,A,B,B,C,C"), year[..3]) == [:unproven, :slips(:summer), :slips(:spring)]
}

test "the south's seasons are the opposite" {
  trial = Trial { ..trial_of("A,A,B,B,C,C"), hemisphere: :south }
  expect forms(trial, year) == [:holds_up, :slips(:winter), :slips(:summer)]
}

test "each season has three months" {
  months = List.filled_by(12, at => time.Month(at + 1))
  expect months.map(month => Int(season_of(month, :north))) == [3, 3, 0, 0, 0, 1, 1, 1, 2, 2, 2, 3]
  expect months.map(month => Int(season_of(month, :south))) == [1, 1, 2, 2, 2, 3, 3, 3, 0, 0, 0, 1]
}

// Up to three years of walks, from December 2023. A grass's worth mostly stays the same, but for
// the odd bad stretch, which may kill them all. Some months have no walk, and some plots are
// skipped.
fn drawn_sheets(trial: Trial, seed: Int) -> List<Sheet> {
  var rng = random.new(seed), sheets = List<Sheet>()
  usual = List.filled_by(4, _ => 5 + rng.below(4))
  var worth = copy usual
  for month in 11..12 + rng.below(37) {
    if rng.chance(0.4) {
      worth = usual.map(it => if rng.chance(0.2) { 1 + rng.below(6) } else { it })
    }

    if rng.chance(0.05) { worth = [1, 1, 1, 1] }

    for _ in 0..rng.below(3) {
      date = "{2023 + month / 12}-{(month % 12 + 1).zero_pad(2)}-{["01", "28"][rng.below(2)]}"
      marks = (worth + worth).map(it => if rng.chance(0.1) { "x" } else { "{it + rng.below(2)}" })
      sheets.push(sheet_of(trial, date, "Ada", marks.join("")))
    }
  }

  rng.shuffle(edit sheets)
  sheets
}

// The first day of each season that those walks can reach.
fn first_days() -> List<time.Date> {
  List.filled_by(13, at => day("2023-12-01").plus_months(at * 3) else panic("that's by 2027"))
}

// Each of those in which a grass is ranked, and its lead on that season's walks alone.
fn single_leads(trial: Trial, sheets: [Sheet], grass: Int) -> List<(time.Date, Points)> {
  first_days().filter_map(first => {
    own = Standings.of(Ratings.of(trial, three_months_from(first, sheets)))
    (first, try own.grasses[grass].lead())
  })
}

fn next_season(first: time.Date) -> time.Date { first.plus_months(3) else panic("that's by 2027") }

fn three_months_from(first: time.Date, sheets: [Sheet]) -> List<Sheet> {
  sheets.filter(sheet => first <= sheet.date < next_season(first))
}

// Each grass has a plot in the same column of both rows.
fn is_low_on(sheets: [Sheet], grass: Int) -> Bool {
  scores = sheets.flat_map(sheet => [101, 201].filter_map(plot => sheet.score(plot + grass)))
  scores.size >= 2 and F64(scores.sum(it => Int(it))) / F64(scores.size) < 2.0
}

fn single_season_from(first: time.Date, hemisphere: Hemisphere) -> SingleSeason {
  SingleSeason { year: first.year, month: first.month, season: season_of(first.month, hemisphere) }
}

test "no grass holds up if it was a point below the middle in any one season" (
  seed: Int,
  hemisphere: Hemisphere,
) {
  trial = Trial { ..trial_of("A,B,C,D\nA,B,C,D"), hemisphere }
  sheets = drawn_sheets(trial, seed)
  seasons = Seasons.of(trial, sheets)
  for grass in 0..4 {
    if seasons.form(grass) is :holds_up {
      expect single_leads(trial, sheets, grass).all(((_, lead)) => lead > -1.0)
    }
  }
}

test "a grass that doesn't slip fell away in its worst single season, or else may be too low" (
  seed: Int,
  hemisphere: Hemisphere,
) {
  trial = Trial { ..trial_of("A,B,C,D\nA,B,C,D"), hemisphere }
  sheets = drawn_sheets(trial, seed)
  seasons = Seasons.of(trial, sheets)
  for grass in 0..4 {
    pooled = Season.all.filter_map(season => seasons.lead(grass, season))
    falls = single_leads(trial, sheets, grass).filter(((_, lead)) => lead <= -1.0)
    worst = falls.first_where(fall => falls.all(other => fall.1 <= other.1))
    low = first_days().first_where(first => is_low_on(three_months_from(first, sheets), grass))
    form = seasons.form(grass)
    if pooled.any(lead => lead < 0) {
      expect form is :slips(_)
    } else if worst is some((first, _)) {
      expect form == :fell_away(single_season_from(first, hemisphere))
    } else if low is some(first) {
      expect form == :too_low(single_season_from(first, hemisphere))
    } else {
      expect form == if pooled.size == 4 { :holds_up } else { :unproven }
    }
  }
}

// A is two points ahead in four summers, and nobody walks in the other seasons.
fn form_of_a(more: [(Str, Str)]) -> Form {
  summers = ["2020-07-01", "2021-07-01", "2022-07-01", "2023-07-01"].map(date => (date, "88 66 55"))
  forms(trial_of("A,A,B,B,C,C"), summers + more)[0]
}

fn summer(of: Int) -> Form {
  :fell_away(SingleSeason { year: of, month: 6, season: :summer })
}

test "the lowest lead is named, and the earliest of those, in whatever order the walks come" {
  expect form_of_a([("2024-07-01", "44 66 55"), ("2025-07-01", "11 66 55")]) == summer(2025)
  expect form_of_a([("2025-07-01", "11 66 55"), ("2024-07-01", "11 66 55")]) == summer(2024)
}

test "half a point behind, or too few scores, isn't falling away" {
  expect form_of_a([("2024-07-01", "45 66 55")]) == :unproven
  expect form_of_a([("2024-07-01", "xx 66 55")]) == :unproven
  expect form_of_a([("2024-07-01", "2x 66 55")]) == :unproven
  expect form_of_a([("2024-07-01", "22 .. .."), ("2024-07-02", ".. 66 55")]) == :unproven
}

fn low_summer(of: Int) -> Form {
  :too_low(SingleSeason { year: of, month: 6, season: :summer })
}

test "the earliest low season is named, though a later one is lower, and a fall comes first" {
  lows: List<(Str, Str)> = [("2025-07-01", "11 11 11"), ("2024-07-01", "12 11 11")]
  expect form_of_a(lows) == low_summer(2024)
  expect form_of_a(lows + [("2026-07-01", "44 66 55")]) == summer(2026)
}

test "a low mean isn't rounded, and gives each score the same weight" {
  // That's 1.98.
  expect form_of_a(List.filled(20, ("2024-07-01", "22 22 22")) + [("2024-07-02", "12 22 22")])
    == low_summer(2024)

  // The mean of the two walks' means would be 2.0.
  expect form_of_a([("2024-07-01", "11 11 11"), ("2024-07-02", "3x 33 33")]) == low_summer(2024)
}

// `forms` takes each walk twice, so a single 1 here is two scores.
test "a season that doesn't rank a grass can be a low one, but a skip doesn't make one" {
  expect form_of_a([("2024-07-01", each("1x 11 11", "1x 66 55"))]) == low_summer(2024)
  expect form_of_a([("2024-07-01", "11 .. .."), ("2024-07-02", ".. 66 55")]) == low_summer(2024)
  expect form_of_a([("2024-07-01", "22 22 22"), ("2024-07-02", "2x 22 22")]) == :unproven
}

test "a walk that scored only one grass is part of its mean" {
  expect form_of_a([("2024-07-01", "22 22 22"), ("2024-07-02", "1. .. ..")]) == low_summer(2024)
}

test "a single season that spans the new year is named for both years" {
  dates = ["2025-11-30", "2025-12-01", "2026-02-28", "2026-03-01", "2000-01-01", "2008-12-31"]
  expect dates.map(date => single_season_of(day(date), :north).describe()) == [
    "autumn 2025", "winter 2025–26", "winter 2025–26", "spring 2026", "winter 1999–00",
    "winter 2008–09",
  ]
  expect single_season_of(day("2026-07-01"), :south).describe() == "winter 2026"
}
