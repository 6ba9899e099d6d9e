import ./helpers { trial_of, walk_of }

fn forms(trial: Trial, sheets: [(Str, Str)]) -> List<Form> {
  walks = sheets.map(((date, marks)) => walk_of(trial, date, "Ada", marks))
  seasons = Seasons.of(trial, walks + walks)
  List.filled_by(trial.field.grasses.size, grass => seasons.form(grass))
}

const year: [(Str, Str)] = [
  ("2026-03-01", "77 99 55"), ("2026-08-31", "66 22 77"),
  ("2026-09-01", "88 55 66"), ("2027-02-28", "55 44 11"),
]

test "holding up means never falling below the middle" {
  expect forms(trial_of("A,A,B,B,C,C"), year) == [:holds_up, :slips(:summer), :slips(:winter)]
}

test "a grass can't hold up through a season that nobody scored" {
  expect forms(trial_of("A,A,B,B,C,C"), year[..3]) == [:unproven, :slips(:summer), :slips(:spring)]
}

test "the south's seasons are the opposite" {
  trial = Trial { ..trial_of("A,A,B,B,C,C"), hemisphere: :south }
  expect forms(trial, year) == [:holds_up, :slips(:winter), :slips(:summer)]
}

test "each season has three months" {
  months = List.filled_by(12, at => time.Month(at + 1))
  expect months.map(month => Int(season_of(month, :north))) == [3, 3, 0, 0, 0, 1, 1, 1, 2, 2, 2, 3]
  expect months.map(month => Int(season_of(month, :south))) == [1, 1, 2, 2, 2, 3, 3, 3, 0, 0, 0, 1]
}
