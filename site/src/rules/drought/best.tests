import ./helpers { study }

// A is at 7 on three walks after the drought, and B at 5.
fn best_after(last: [(Str, Str, Str)]) -> List<Int> {
  good: List<(Str, Str, Str)> =
    ["2025-08-05", "2025-08-10", "2025-08-15"].map(date => (date, "Ada", "77 55"))
  best_of(study(good + last).recoveries).map(it => it.grass)
}

test "only the lowest reading of a grass's own last day can keep it from being the best" {
  dead = ("2025-08-20", "Ada", "12 55")
  alive = ("2025-08-20", "Ada", "77 55")
  expect best_after([dead, alive]) == [1] and best_after([alive, dead]) == [1]
  expect best_after([dead, ("2025-08-21", "Ada", "77 55")]) == [0]
  expect best_after([dead, ("2025-08-21", "Ada", "xx 55")]) == [1]
  expect best_after([("2025-09-30", "Ada", "11 55")]) == [0]
}
