import ./helpers { sample_sheets }
import ./points
import ./raters
import ./ratings { Ratings }
import ./seasons { Seasons }
import ./standings { Standings }

fn overall() -> Standings { Standings.of(Ratings.of(sample_trial(), sample_sheets())) }

test "the three grasses that were planted as all-rounders are the ones that hold up" {
  trial = sample_trial()
  by_season = Seasons.of(trial, sample_sheets())
  holding = overall().grasses.filter(it => by_season.form(it.grass) is :holds_up)
  expect holding.map(it => trial.field.grasses[it.grass]) == ["Bellwether", "Ironside", "Tamarack"]
}

test "the nursery's grasses share a walk only with each other, and both fall short" {
  unranked = overall().grasses.filter(it => it.lead() is none)
  expect unranked.map(it => "{sample_trial().field.grasses[it.grass]} {it.verdict.name}")
    == ["TF-207 too_few_scores", "TF-311 too_few_scores"]
}

test "each rater's planted lean is found, to within a third of a point" {
  found = raters.raters_of(sample_sheets(), overall().levels)
  for person in Person.all {
    parts = raters.lean_of(found, person.label) else panic("everyone shares a week")
    expect (F64(parts) / F64(points.parts_per_point) - person.lean).abs() < 0.33
  }
}

test "no two walks have the same id" {
  expect Set.of(sample_walks().map(walk => walk.id)).size == sample_walks().size
}
