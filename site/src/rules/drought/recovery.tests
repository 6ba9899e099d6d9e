import ../helpers as rule_helpers { july, sample_sheets, sheet_of, trial_of }
import ../sample
import ./helpers { both_back, strict_then_generous, study }

test "a generous rater after the drought isn't taken for a recovery" {
  // In March, Bo gave two points more than Ada. So each is a point from the middle.
  found =
    study([("2025-03-03", "Ada", "55 33"), ("2025-03-04", "Bo", "77 55")] + strict_then_generous)
  expect found.uncorrected.is_empty()
  expect found.recoveries.map(it => (it.grass, it.before, it.during, it.after, it.comeback)) == [
    (0, some(8.0), some(4.0), some(6.0), :not_by_day(30)),
    (1, some(6.0), some(5.0), some(6.0), :by_day(10)),
  ]
}

test "if the raters can't be compared, that's said, and no comeback is claimed" {
  found = study(strict_then_generous)
  expect found.uncorrected == ["Ada", "Bo"]
  expect found.recoveries.map(it => it.comeback) == [:unknown, :unknown]
}

test "a period with one walk has no score, and a skip has no reading" {
  found = study(strict_then_generous[..4] + [("2025-08-10", "Ada", "xx 55")])
  expect found.recoveries.map(it => (it.loss(), it.net_change(), it.readings.size, it.comeback))
    == [(some(-4.0), none, 4, :unknown), (some(-1.0), none, 5, :by_day(10))]
}

test "the sample's two slowest healers lose the most, with the grass that fades in autumn" {
  trial = sample.sample_trial()
  found = Study.of(trial, sample_sheets(), trial.droughts[0])
  expect found.recoveries.size == 12
  expect found.recoveries.all(it => it.net_change() is not none)
  by_change = found.recoveries.sorted_by(it => it.net_change() else 0)
  expect by_change[..3].map(it => trial.field.grasses[it.grass]).sorted()
    == ["Old Common", "Quickstep", "Vesper"]
}

// B has a third plot, which is set aside.
fn study_without_105(sheets: [(Str, Str, Str)]) -> Study {
  trial = Trial { ..trial_of("A,A,B,B,B"), droughts: [july()], plots_set_aside: [105] }
  Study.of(trial, sheets.map(((date, rater, marks)) => sheet_of(trial, date, rater, marks)), july())
}

test "a look at a plot that's set aside takes away no day of recovery" {
  found =
    study_without_105(strict_then_generous[..4] + both_back + [("2025-08-20", "Cy", ".. ..1")])
  expect found.uncorrected.is_empty()
  expect found.recoveries.map(it => it.comeback) == [:by_day(10), :by_day(10)]
}

type Visit = Int where 0 <= it < 8
type Who = Int where 0 <= it < 3

test "whatever is entered for a plot that's set aside, the study is the same" (
  extra: [(Visit, Who, Bool)],
) {
  dates = [
    "2025-03-03", "2025-06-02", "2025-06-20", "2025-07-01", "2025-07-14", "2025-08-01",
    "2025-08-10", "2025-09-29",
  ]
  usual = strict_then_generous[..4] + both_back
  looks: List<(Str, Str, Str)> = extra.map(
    ((visit, who, is_scored)) => (
      dates[visit],
      ["Ada", "Bo", "Cy"][who],
      if is_scored { "xx xx9" } else { ".. ..x" },
    )
  )
  expect study_without_105(usual + looks) == study_without_105(usual)
}
