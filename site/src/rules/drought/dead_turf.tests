import random
import ../helpers as rule_helpers { july, sheet_of, trial_of }
import ../points { Points }
import ./comeback { Comeback }
import ./helpers { study }

test "dead turf isn't back because a strict rater scored it" {
  // Ada's lean is −1.0, which would lift each 1 that she gives to 2.0.
  (june, before, comeback) =
    each(("77 11", Points(1), Comeback.dead_before), ("77 12", 2.5, :not_by_day(30)))
  found = study([
    ("2025-03-03", "Ada", "55 33"), ("2025-03-04", "Bo", "77 55"),
    ("2025-06-02", "Ada", june), ("2025-06-16", "Ada", june),
    ("2025-08-10", "Ada", "77 11"), ("2025-08-30", "Ada", "77 11"),
  ])
  expect found.recoveries.map(it => it.comeback) == [:by_day(10), comeback]
  expect found.recoveries[1].before == before and found.recoveries[1].after == 1.0
}

test "a generous rater's 1s can make a figure under 1.0" {
  // Bo's lean is +1.0.
  found = study([
    ("2025-03-03", "Ada", "55 33"), ("2025-03-04", "Bo", "77 55"),
    ("2025-08-10", "Bo", "77 11"), ("2025-08-30", "Bo", "77 11"),
  ])
  expect found.recoveries.map(it => it.after) == [some(6.0), some(0.0)]
}

test "a grass that a strict rater finds dead has fallen again" {
  // Ada's lean is −2.0, so B's Before is 4.0.
  found = study([
    ("2025-03-03", "Ada", "44 22"), ("2025-03-04", "Bo", "88 66"),
    ("2025-06-02", "Ada", "55 22"), ("2025-06-16", "Ada", "55 22"),
    ("2025-08-10", "Ada", "55 22"), ("2025-08-30", "Ada", "55 11"),
  ])
  expect found.recoveries.map(it => it.comeback) == [:by_day(10), :fell_again(30)]
}

// Three raters with leans of their own, which April shows, take turns on three walks in each
// period. In a period, a grass is as likely as not to be dead. It returns those, for each period in
// turn.
fn drawn_study(seed: Int) -> (Study, List<List<Bool>>) {
  var rng = random.new(seed)
  trial = Trial { ..trial_of("A,B,C\nA,B,C"), droughts: [july()] }
  people: List<Str> = ["Ada", "Bo", "Cy"]
  var sheets =
    people.map(name => sheet_of(trial, "2025-04-01", name, "{2 + rng.below(7)}".repeat(6)))
  is_dead = List.filled_by(3, _ => List.filled_by(3, _ => rng.chance(0.5)))
  for at, month in ["06", "07", "08"] {
    for date in ["2025-{month}-07", "2025-{month}-14", "2025-{month}-21"] {
      marks = (is_dead[at] + is_dead[at]).map(it => if rng.chance(0.1) {
        "x"
      } else {
        "{if it { 1 } else { 1 + rng.below(5) }}"
      })

      sheets.push(sheet_of(trial, date, people[rng.below(3)], marks.join("")))
    }
  }

  (Study.of(trial, sheets, july()), is_dead)
}

test "whoever scores it, dead turf has no figure over 1.0, and is never back or the best" (
  seed: Int,
) {
  (found, is_dead) = drawn_study(seed)
  for row in found.recoveries {
    for at, figure in [row.before, row.during, row.after] {
      if is_dead[at][row.grass] and figure is some(score) { expect score <= 1.0 }
    }

    if is_dead[0][row.grass] and row.before is not none { expect row.comeback is :dead_before }
    if is_dead[2][row.grass] {
      expect row.comeback is not :by_day(_) and row.comeback is not :fell_again(_)
      expect not best_of(found.recoveries).has(row)
    }
  }
}
