import ./helpers { sheet_of, trial_of }
import ./ratings { Ratings }
import ./standings { Standings }

fn leans(walks: [(Str, Str, Str)]) -> List<Text> {
  trial = trial_of("A,A,B,B")
  sheets = walks.map(((date, name, marks)) => sheet_of(trial, date, name, marks))
  raters_of(sheets, Standings.of(Ratings.of(trial, sheets)).levels).map(rater => {
    lean = rater.lean.map(parts => points.signed(points.from_parts(parts))) else "?"
    "{rater.name} {rater.walk_count} {lean}"
  })
}

test "a rater who walks in bad weeks isn't taken for a strict one" {
  // Cy gives the lowest scores, and yet gives a point more than Bo in the week that they share.
  expect leans([
    ("2026-05-04", "Ada", "66 44"), ("2026-05-10", "Bo", "88 66"),
    ("2026-07-06", "bo", "33 11"), ("2026-07-07", "Cy", "44 22"),
  ]) == ["Ada 1 −2.0", "Bo 2 0.0", "Cy 1 +1.0"]
}

test "a rater who never shares a week has no lean" {
  expect leans([
    ("2026-05-04", "Ada", "66 44"), ("2026-05-05", "Bo", "88 66"), ("2026-05-11", "Cy", "33 11"),
  ]) == ["Ada 1 −1.0", "Bo 1 +1.0", "Cy 1 ?"]
  expect leans([("2026-05-04", "Ada", "66 44"), ("2026-05-05", "Ada", "77 55")]) == ["Ada 2 ?"]
  expect leans([]).is_empty()
}
