import ../helpers { day, drought_of, july }

test "each period runs to its last day, and no further" {
  dates = [
    "2025-05-01", "2025-05-02", "2025-06-30", "2025-07-01", "2025-07-31", "2025-08-01",
    "2025-09-29", "2025-09-30",
  ]
  expect dates.map(date => period_of(day(date), july(), [july()])?.name else "-").join(" ")
    == "- before before during during after after -"
}

test "a neighboring drought cuts a period short" {
  all = [drought_of("2025-06-01", "2025-06-10"), july(), drought_of("2025-08-20", "2025-08-21")]
  dates = ["2025-05-20", "2025-06-10", "2025-06-11", "2025-08-19", "2025-08-20", "2025-09-01"]
  expect dates.map(date => period_of(day(date), july(), all)?.name else "-").join(" ")
    == "- - before after - -"
}
