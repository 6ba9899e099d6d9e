import random
import ../helpers { july, sheet_of, trial_of }
import ./recovery { Study }

// A gets `seen` on two walks in the drought, where the others get 5s. Three more skip A, and give
// the others `later`.
fn during_with_skips(seen: Str, later: Str) -> Points? {
  trial = Trial { ..trial_of("A,A,B,B,C,C"), droughts: [july()] }
  sheets = List.filled_by(5, at => {
    marks = if at < 2 { "{seen} 55 55" } else { "xx {later} {later}" }
    sheet_of(trial, "2025-07-0{at + 1}", "Ada", marks)
  })

  Study.of(trial, sheets, july()).recoveries.first_where(it => it.grass == 0)?.during
}

test during_with_skips {
  "44", "56" => 4.5
  "44", "66" => none
  "44", "45" => 3.5
  "44", "44" => none
  "11", "88" => 1.0
  "11", "33" => -1.0
}

// Two raters with leans of their own take turns on five walks in each period. The turf swings from
// walk to walk, no score is a 1, and a grass is often skipped altogether.
fn study_with_skips(seed: Int) -> Study {
  var rng = random.new(seed)
  trial = Trial { ..trial_of("A,B,C\nA,B,C"), droughts: [july()] }
  people: List<Str> = ["Ada", "Bo"]
  var sheets =
    people.map(name => sheet_of(trial, "2025-04-01", name, "{4 + rng.below(3)}".repeat(6)))
  for month in ["06", "07", "08"] {
    for date in ["01", "08", "15", "22", "29"] {
      (level, is_skipped) = (2 + rng.below(6), List.filled_by(3, _ => rng.chance(0.35)))
      marks = (is_skipped + is_skipped).map(it => if it { "x" } else { "{level + rng.below(3)}" })
      sheets.push(sheet_of(trial, "2025-{month}-{date}", people[rng.below(2)], marks.join("")))
    }
  }

  Study.of(trial, sheets, july())
}

test "no figure is more than 0.5 outside the readings that are charted for its period" (seed: Int) {
  for row in study_with_skips(seed).recoveries {
    for at, figure in [row.before, row.during, row.after] {
      score = figure else continue
      own = row.readings.filter(it => it.date.month == 6 + at).map(it => it.score)
      expect own.any(it => score <= it + 0.5) and own.any(it => score >= it - 0.5)
    }
  }
}
