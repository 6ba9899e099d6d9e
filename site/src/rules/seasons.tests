import random
import ./helpers { day, trial_of, walk_of }

fn forms(trial: Trial, sheets: [(Str, Str)]) -> List<Form> {
  walks = sheets.map(((date, marks)) => walk_of(trial, date, "Ada", marks))
  seasons = Seasons.of(trial, walks + walks)
  List.filled_by(trial.field.grasses.size, grass => seasons.form(grass))
}

const year: [(Str, Str)] = [
  ("2026-03-01", "77 99 55"), ("2026-08-31", "66 22 77"),
  ("2026-09-01", "88 55 66"), ("2027-02-28", "55 44 11"),
]

test "holding up means never falling below the middle" {
  expect forms(trial_of("A,A,B,B,C,C"), year) == [:holds_up, :slips(:summer), :slips(:winter)]
}

test "a grass can't hold up through a season that nobody scored" {
  expect forms(trial_of("A,A,B,B,C,C"), year[..3]) == [:unproven, :slips(:summer), :slips(:spring)]
}

test "the south's seasons are the opposite" {
  trial = Trial { ..trial_of("A,A,B,B,C,C"), hemisphere: :south }
  expect forms(trial, year) == [:holds_up, :slips(:winter), :slips(:summer)]
}

test "each season has three months" {
  months = List.filled_by(12, at => time.Month(at + 1))
  expect months.map(month => Int(season_of(month, :north))) == [3, 3, 0, 0, 0, 1, 1, 1, 2, 2, 2, 3]
  expect months.map(month => Int(season_of(month, :south))) == [1, 1, 2, 2, 2, 3, 3, 3, 0, 0, 0, 1]
}

// Up to three years of walks, from December 2023. A grass's worth mostly stays the same, but for
// the odd bad stretch. Some months have no walk, and some plots are skipped.
fn drawn_walks(trial: Trial, seed: Int) -> List<Walk> {
  var rng = random.new(seed), walks = List<Walk>()
  usual = List.filled_by(4, _ => 5 + rng.below(4))
  var worth = copy usual
  for month in 11..12 + rng.below(37) {
    if rng.chance(0.4) {
      worth = usual.map(it => if rng.chance(0.2) { 1 + rng.below(6) } else { it })
    }

    for _ in 0..rng.below(3) {
      date = "{2023 + month / 12}-{(month % 12 + 1).zero_pad(2)}-{["01", "28"][rng.below(2)]}"
      marks = (worth + worth).map(it => if rng.chance(0.1) { "x" } else { "{it + rng.below(2)}" })
      walks.push(walk_of(trial, date, "Ada", marks.join("")))
    }
  }

  rng.shuffle(edit walks)
  walks
}

// The first day of each season that those walks can reach, and a grass's lead on its walks alone.
fn single_leads(trial: Trial, walks: [Walk], grass: Int) -> List<(time.Date, Points)> {
  var leads = List<(time.Date, Points)>(), first = day("2023-12-01")
  while first.year < 2027 {
    next = first.plus_months(3) else panic("that's by 2027")
    own = Standings.of(Ratings.of(trial, walks.filter(walk => first <= walk.date < next)))
    if own.grasses[grass].lead() is some(lead) { leads.push((first, lead)) }
    first = next
  }

  leads
}

test "no grass holds up if it was a point below the middle in any one season" (
  seed: Int,
  hemisphere: Hemisphere,
) {
  trial = Trial { ..trial_of("A,B,C,D\nA,B,C,D"), hemisphere }
  walks = drawn_walks(trial, seed)
  seasons = Seasons.of(trial, walks)
  for grass in 0..4 {
    if seasons.form(grass) is :holds_up {
      expect single_leads(trial, walks, grass).all(((_, lead)) => lead > -1.0)
    }
  }
}
