import random
import ./helpers { day, sample_sheets, sheet_of, trial_of }
import ./sample

fn drought(first: Str, last: Str) -> Drought {
  Drought { first_day: day(first), last_day: day(last) }
}

fn july() -> Drought { drought("2025-07-01", "2025-07-31") }

fn study(sheets: [(Str, Str, Str)]) -> Study {
  trial = Trial { ..trial_of("A,A,B,B"), droughts: [july()] }
  Study.of(trial, sheets.map(((date, rater, marks)) => sheet_of(trial, date, rater, marks)), july())
}

test "each phase runs to its last day, and no further" {
  dates = [
    "2025-05-01", "2025-05-02", "2025-06-30", "2025-07-01", "2025-07-31", "2025-08-01",
    "2025-09-29", "2025-09-30",
  ]
  expect dates.map(date => phase_of(day(date), july(), [july()])?.name else "-").join(" ")
    == "- before before during during after after -"
}

test "a neighboring drought cuts a phase short" {
  all = [drought("2025-06-01", "2025-06-10"), july(), drought("2025-08-20", "2025-08-21")]
  dates = ["2025-05-20", "2025-06-10", "2025-06-11", "2025-08-19", "2025-08-20", "2025-09-01"]
  expect dates.map(date => phase_of(day(date), july(), all)?.name else "-").join(" ")
    == "- - before after - -"
}

const strict_then_generous: [(Str, Str, Str)] = [
  ("2025-06-02", "Ada", "77 55"), ("2025-06-16", "Ada", "77 55"),
  ("2025-07-14", "Ada", "33 44"), ("2025-07-28", "Ada", "33 44"),
  ("2025-08-10", "Bo", "77 77"), ("2025-08-30", "Bo", "77 77"),
]

test "a generous rater after the drought isn't taken for a recovery" {
  // In March, Bo gave two points more than Ada. So each is a point from the middle.
  found =
    study([("2025-03-03", "Ada", "55 33"), ("2025-03-04", "Bo", "77 55")] + strict_then_generous)
  expect found.uncorrected.is_empty()
  expect found.recoveries.map(it => (it.grass, it.before, it.during, it.after, it.comeback)) == [
    (0, some(8.0), some(4.0), some(6.0), :not_by_day(30)),
    (1, some(6.0), some(5.0), some(6.0), :by_day(10)),
  ]
}

test "if the raters can't be compared, that's said, and no comeback is claimed" {
  found = study(strict_then_generous)
  expect found.uncorrected == ["Ada", "Bo"]
  expect found.recoveries.map(it => it.comeback) == [:unknown, :unknown]
}

test "a phase with one walk has no score, and a skip has no reading" {
  found = study(strict_then_generous[..4] + [("2025-08-10", "Ada", "xx 55")])
  expect found.recoveries.map(it => (it.loss(), it.net_change(), it.readings.size, it.comeback))
    == [(some(-4.0), none, 4, :unknown), (some(-1.0), none, 5, :by_day(10))]
}

test "the sample's two slowest healers lose the most, with the grass that fades in autumn" {
  trial = sample.sample_trial()
  found = Study.of(trial, sample_sheets(), trial.droughts[0])
  expect found.recoveries.size == 12
  expect found.recoveries.all(it => it.net_change() is not none)
  by_change = found.recoveries.sorted_by(it => it.net_change() else 0)
  expect by_change[..3].map(it => trial.field.grasses[it.grass]).sorted()
    == ["Old Common", "Quickstep", "Vesper"]
}

test "half a point short counts as back, and the drought's last day is too soon" {
  later: List<(Str, Str, Str)> = [("2025-07-31", "Ada", "77 55"), ("2025-08-01", "Ada", "76 44")]
  expect study(strict_then_generous[..4] + later).recoveries.map(it => it.comeback)
    == [:by_day(1), :not_by_day(1)]
}

// A is at 7 before the drought, and B at 5.
fn comebacks(later: [(Str, Str, Str)]) -> List<Comeback> {
  study(strict_then_generous[..4] + later).recoveries
    .sorted_by(it => it.grass)
    .map(it => it.comeback)
}

const both_back: [(Str, Str, Str)] = [("2025-08-10", "Ada", "77 55")]

test "only the last reading says whether a grass fell again" {
  dipped = both_back + [("2025-08-20", "Ada", "11 11")]
  expect comebacks(dipped) == [:fell_again(20), :fell_again(20)]
  expect comebacks(dipped + [("2025-08-30", "Ada", "56 33")]) == [:by_day(10), :fell_again(30)]
}

test "a grass that never came back didn't fall again" {
  expect comebacks([("2025-08-10", "Ada", "11 11")]) == [:not_by_day(10), :not_by_day(10)]
}

test "a skip on the last walk isn't a fall, and doesn't hide one" {
  expect comebacks(both_back + [("2025-08-20", "Ada", "77 11"), ("2025-08-30", "Ada", "7x xx")])
    == [:by_day(10), :fell_again(20)]
}

test "a fall after the period has ended doesn't count" {
  expect comebacks(both_back + [("2025-09-29", "Ada", "77 11"), ("2025-09-30", "Ada", "11 11")])
    == [:by_day(10), :fell_again(60)]
}

test "of two walks on the last day, the lower counts, whichever comes first" {
  expect comebacks(both_back + [("2025-08-20", "Ada", "77 11"), ("2025-08-20", "Ada", "11 55")])
    == [:fell_again(20), :fell_again(20)]
}

// A is at 7 on three walks after the drought, and B at 5.
fn best_after(last: [(Str, Str, Str)]) -> List<Int> {
  good: List<(Str, Str, Str)> =
    ["2025-08-05", "2025-08-10", "2025-08-15"].map(date => (date, "Ada", "77 55"))
  study(good + last).best().map(it => it.grass)
}

test "only the lowest reading of a grass's own last day can keep it from being the best" {
  dead = ("2025-08-20", "Ada", "12 55")
  alive = ("2025-08-20", "Ada", "77 55")
  expect best_after([dead, alive]) == [1] and best_after([alive, dead]) == [1]
  expect best_after([dead, ("2025-08-21", "Ada", "77 55")]) == [0]
  expect best_after([dead, ("2025-08-21", "Ada", "xx 55")]) == [1]
  expect best_after([("2025-09-30", "Ada", "11 55")]) == [0]
}

test "a grass was dead before, even with no leans or no walks since" {
  dead: List<(Str, Str, Str)> = [("2025-06-02", "Ada", "77 12"), ("2025-06-16", "Ada", "77 12")]
  expect study(dead).recoveries.map(it => it.comeback) == [:unknown, :dead_before]
  found = study(dead + [("2025-08-10", "Bo", "77 77"), ("2025-08-30", "Bo", "11 11")])
  expect found.uncorrected == ["Ada", "Bo"]
  expect found.recoveries.map(it => it.comeback) == [:unknown, :dead_before]
}

test "the first day back is given, in whatever order the walks come" {
  expect comebacks([("2025-08-30", "Ada", "77 55")] + both_back) == [:by_day(10), :by_day(10)]
}

test "dead turf isn't back because a strict rater scored it" {
  // Ada's lean is −1.0, which would lift each 1 that she gives to 2.0.
  (june, before, comeback) =
    each(("77 11", Points(1), Comeback.dead_before), ("77 12", 2.5, :not_by_day(30)))
  found = study([
    ("2025-03-03", "Ada", "55 33"), ("2025-03-04", "Bo", "77 55"),
    ("2025-06-02", "Ada", june), ("2025-06-16", "Ada", june),
    ("2025-08-10", "Ada", "77 11"), ("2025-08-30", "Ada", "77 11"),
  ])
  expect found.recoveries.map(it => it.comeback) == [:by_day(10), comeback]
  expect found.recoveries[1].before == before and found.recoveries[1].after == 1.0
}

test "a generous rater's 1s can make a figure under 1.0" {
  // Bo's lean is +1.0.
  found = study([
    ("2025-03-03", "Ada", "55 33"), ("2025-03-04", "Bo", "77 55"),
    ("2025-08-10", "Bo", "77 11"), ("2025-08-30", "Bo", "77 11"),
  ])
  expect found.recoveries.map(it => it.after) == [some(6.0), some(0.0)]
}

test "a grass that a strict rater finds dead has fallen again" {
  // Ada's lean is −2.0, so B's Before is 4.0.
  found = study([
    ("2025-03-03", "Ada", "44 22"), ("2025-03-04", "Bo", "88 66"),
    ("2025-06-02", "Ada", "55 22"), ("2025-06-16", "Ada", "55 22"),
    ("2025-08-10", "Ada", "55 22"), ("2025-08-30", "Ada", "55 11"),
  ])
  expect found.recoveries.map(it => it.comeback) == [:by_day(10), :fell_again(30)]
}

// A gets `seen` on two walks in the drought, where the others get 5s. Three more skip A, and give
// the others `later`.
fn during_with_skips(seen: Str, later: Str) -> Points? {
  trial = Trial { ..trial_of("A,A,B,B,C,C"), droughts: [july()] }
  walks = List.filled_by(5, at => {
    marks = if at < 2 { "{seen} 55 55" } else { "xx {later} {later}" }
    sheet_of(trial, "2025-07-0{at + 1}", "Ada", marks)
  })

  Study.of(trial, walks, july()).recoveries.first_where(it => it.grass == 0)?.during
}

test during_with_skips {
  "44", "56" => 4.5
  "44", "66" => none
  "44", "45" => 3.5
  "44", "44" => none
  "11", "88" => 1.0
  "11", "33" => -1.0
}

// B has a third plot, which is set aside.
fn study_without_105(sheets: [(Str, Str, Str)]) -> Study {
  trial = Trial { ..trial_of("A,A,B,B,B"), droughts: [july()], plots_set_aside: [105] }
  Study.of(trial, sheets.map(((date, rater, marks)) => sheet_of(trial, date, rater, marks)), july())
}

test "a look at a plot that's set aside takes away no day of recovery" {
  found =
    study_without_105(strict_then_generous[..4] + both_back + [("2025-08-20", "Cy", ".. ..1")])
  expect found.uncorrected.is_empty()
  expect found.recoveries.map(it => it.comeback) == [:by_day(10), :by_day(10)]
}

type Visit = Int where 0 <= it < 8
type Who = Int where 0 <= it < 3

test "whatever is entered for a plot that's set aside, the study is the same" (
  extra: [(Visit, Who, Bool)],
) {
  dates = [
    "2025-03-03", "2025-06-02", "2025-06-20", "2025-07-01", "2025-07-14", "2025-08-01",
    "2025-08-10", "2025-09-29",
  ]
  usual = strict_then_generous[..4] + both_back
  looks: List<(Str, Str, Str)> = extra.map(
    ((visit, who, is_scored)) => (
      dates[visit],
      ["Ada", "Bo", "Cy"][who],
      if is_scored { "xx xx9" } else { ".. ..x" },
    )
  )
  expect study_without_105(usual + looks) == study_without_105(usual)
}

// Three raters with leans of their own, which April shows, take turns on three walks in each
// period. In a period, a grass is as likely as not to be dead. It returns those, for each period in
// turn.
fn drawn_study(seed: Int) -> (Study, List<List<Bool>>) {
  var rng = random.new(seed)
  trial = Trial { ..trial_of("A,B,C\nA,B,C"), droughts: [july()] }
  people: List<Str> = ["Ada", "Bo", "Cy"]
  var walks =
    people.map(name => sheet_of(trial, "2025-04-01", name, "{2 + rng.below(7)}".repeat(6)))
  is_dead = List.filled_by(3, _ => List.filled_by(3, _ => rng.chance(0.5)))
  for at, month in ["06", "07", "08"] {
    for date in ["2025-{month}-07", "2025-{month}-14", "2025-{month}-21"] {
      marks = (is_dead[at] + is_dead[at]).map(it => if rng.chance(0.1) {
        "x"
      } else {
        "{if it { 1 } else { 1 + rng.below(5) }}"
      })

      walks.push(sheet_of(trial, date, people[rng.below(3)], marks.join("")))
    }
  }

  (Study.of(trial, walks, july()), is_dead)
}

test "whoever scores it, dead turf has no figure over 1.0, and is never back or the best" (
  seed: Int,
) {
  (found, is_dead) = drawn_study(seed)
  for row in found.recoveries {
    for at, figure in [row.before, row.during, row.after] {
      if is_dead[at][row.grass] and figure is some(score) { expect score <= 1.0 }
    }

    if is_dead[0][row.grass] and row.before is not none { expect row.comeback is :dead_before }
    if is_dead[2][row.grass] {
      expect row.comeback is not :by_day(_) and row.comeback is not :fell_again(_)
      expect not found.best().has(row)
    }
  }
}

// Two raters with leans of their own take turns on five walks in each period. The turf swings from
// walk to walk, no score is a 1, and a grass is often skipped altogether.
fn study_with_skips(seed: Int) -> Study {
  var rng = random.new(seed)
  trial = Trial { ..trial_of("A,B,C\nA,B,C"), droughts: [july()] }
  people: List<Str> = ["Ada", "Bo"]
  var walks =
    people.map(name => sheet_of(trial, "2025-04-01", name, "{4 + rng.below(3)}".repeat(6)))
  for month in ["06", "07", "08"] {
    for date in ["01", "08", "15", "22", "29"] {
      (level, is_skipped) = (2 + rng.below(6), List.filled_by(3, _ => rng.chance(0.35)))
      marks = (is_skipped + is_skipped).map(it => if it { "x" } else { "{level + rng.below(3)}" })
      walks.push(sheet_of(trial, "2025-{month}-{date}", people[rng.below(2)], marks.join("")))
    }
  }

  Study.of(trial, walks, july())
}

test "no figure is more than 0.5 outside the readings that are charted for its period" (seed: Int) {
  for row in study_with_skips(seed).recoveries {
    for at, figure in [row.before, row.during, row.after] {
      score = figure else continue
      own = row.readings.filter(it => it.date.month == 6 + at).map(it => it.score)
      expect own.any(it => score <= it + 0.5) and own.any(it => score >= it - 0.5)
    }
  }
}
