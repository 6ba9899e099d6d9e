import codec
import json
import sha256
import ./helpers { sample_sheets }
import ./points
import ./raters
import ./ratings { Ratings }
import ./seasons { Seasons }
import ./sheet { sheets_in }
import ./standings { Standings }

fn overall() -> Standings { Standings.of(Ratings.of(sample_trial(), sample_sheets())) }

test "the three grasses that were planted as all-rounders are the ones that hold up" {
  trial = sample_trial()
  by_season = Seasons.of(trial, sample_sheets())
  holding = overall().grasses.filter(it => by_season.form(it.grass) is :holds_up)
  expect holding.map(it => trial.field.grasses[it.grass]) == ["Bellwether", "Ironside", "Tamarack"]
}

test "the nursery's grasses share a walk only with each other, and both fall short" {
  unranked = overall().grasses.filter(it => not it.is_ranked())
  expect unranked.map(it => "{sample_trial().field.grasses[it.grass]} {it.verdict.name}")
    == ["TF-207 too_few_scores", "TF-311 too_few_scores"]
}

test "each rater's planted lean is found, to within a third of a point" {
  found = raters.raters_of(sample_sheets(), overall().levels)
  for person in Person.all {
    parts = raters.lean_of(found, person.label) else panic("everyone shares a week")
    expect (F64(parts) / F64(points.parts_per_point) - person.lean).abs() < 0.33
  }
}

test "no two walks have the same id" {
  expect Set.of(sample_walks().map(walk => walk.id)).size == sample_walks().size
}

test "the sample's Quality marks are those that it had before it had Color" {
  marks = json.encode(sample_sheets().map(it => it.marks))
  expect codec.hex(sha256.sha256(marks))
    == "079e89bd0f6eef92c36f9167332d88f9b0160e3928305f6c82258fd547282eed"
  expect sample_walks().all(walk => walk.marks.size == 1)
}

test "the grass that was planted with the best color leads in it" {
  found = Standings.of(Ratings.of(sample_trial(), sheets_in(color.id, sample_walks())))
  expect sample_trial().field.grasses[found.in_order()[0].grass] == "Kestrel"
}
