import ./helpers { both_back, strict_then_generous, study }

test "half a point short counts as back, and the drought's last day is too soon" {
  later: List<(Str, Str, Str)> = [("2025-07-31", "Ada", "77 55"), ("2025-08-01", "Ada", "76 44")]
  expect study(strict_then_generous[..4] + later).recoveries.map(it => it.comeback)
    == [:by_day(1), :not_by_day(1)]
}

// A is at 7 before the drought, and B at 5.
fn comebacks(later: [(Str, Str, Str)]) -> List<Comeback> {
  study(strict_then_generous[..4] + later).recoveries
    .sorted_by(it => it.grass)
    .map(it => it.comeback)
}

test "only the last reading says whether a grass fell again" {
  dipped = both_back + [("2025-08-20", "Ada", "11 11")]
  expect comebacks(dipped) == [:fell_again(20), :fell_again(20)]
  expect comebacks(dipped + [("2025-08-30", "Ada", "56 33")]) == [:by_day(10), :fell_again(30)]
}

test "a grass that never came back didn't fall again" {
  expect comebacks([("2025-08-10", "Ada", "11 11")]) == [:not_by_day(10), :not_by_day(10)]
}

test "a skip on the last walk isn't a fall, and doesn't hide one" {
  expect comebacks(both_back + [("2025-08-20", "Ada", "77 11"), ("2025-08-30", "Ada", "7x xx")])
    == [:by_day(10), :fell_again(20)]
}

test "a fall after the period has ended doesn't count" {
  expect comebacks(both_back + [("2025-09-29", "Ada", "77 11"), ("2025-09-30", "Ada", "11 11")])
    == [:by_day(10), :fell_again(60)]
}

test "of two walks on the last day, the lower counts, whichever comes first" {
  expect comebacks(both_back + [("2025-08-20", "Ada", "77 11"), ("2025-08-20", "Ada", "11 55")])
    == [:fell_again(20), :fell_again(20)]
}

test "a grass was dead before, even with no leans or no walks since" {
  dead_in_june: List<(Str, Str, Str)> = [
    ("2025-06-02", "Ada", "77 12"), ("2025-06-16", "Ada", "77 12"),
  ]
  expect study(dead_in_june).recoveries.map(it => it.comeback) == [:unknown, :dead_before]
  found = study(dead_in_june + [("2025-08-10", "Bo", "77 77"), ("2025-08-30", "Bo", "11 11")])
  expect found.uncorrected == ["Ada", "Bo"]
  expect found.recoveries.map(it => it.comeback) == [:unknown, :dead_before]
}

test "the first day back is given, in whatever order the walks come" {
  expect comebacks([("2025-08-30", "Ada", "77 55")] + both_back) == [:by_day(10), :by_day(10)]
}
