import time
import ./layout
import ./sample
import ./sheet { Sheet, sheets_in }
import ./traits { Trait, quality }
import ./trial { Drought, Trial }
import ./walk { Score, Walk }

pub fn day(text: Str) -> time.Date { time.Date.parse(text) else panic("that's not a date") }

pub fn drought_of(first: Str, last: Str) -> Drought {
  Drought { first_day: day(first), last_day: day(last) }
}

pub fn july() -> Drought { drought_of("2025-07-01", "2025-07-31") }

pub fn trial_of(map: Str) -> Trial {
  Trial {
    id: "trial",
    name: "Test trial",
    field: layout.read_map(map) catch e { panic("{e.message()}") },
  }
}

// `marks` has a character for each plot, in the order of their numbers. That's a score, an x for a
// skip, or a dot for a plot that wasn't reached. Spaces are only for the reader. They're Quality's,
// unless each trait is named, as in "Quality: 864, Color: 357".
pub fn walk_of(trial: Trial, date: Str, rater: Str, marks: Str) -> Walk {
  by_trait = marks.split(',').map(part => match part.cut(':') {
    (name, some(its_marks)) => (Trait.named(name).id, Text(its_marks))
    (_, none) => (quality.id, Text(part))
  })

  var walk = Walk("{date} {rater} {marks}", trial.id, by_trait.map(it => it.0), day(date), rater)
  for (trait, its_marks) in by_trait {
    for at, mark in its_marks.replace(" ", "").bytes {
      plot = trial.field.plots[at].number()
      if mark == 'x' { walk.enter(trait, plot, :skipped) }
      if mark.is_digit() { walk.enter(trait, plot, :scored(Score(mark - '0'))) }
    }
  }

  walk
}

// A walk through one plot each of three grasses.
pub fn walk_with(marks: Str) -> Walk { walk_of(trial_of("A,B,C"), "2026-05-04", "Ada", marks) }

pub fn sheet_of(trial: Trial, date: Str, rater: Str, marks: Str) -> Sheet {
  Sheet.of(walk_of(trial, date, rater, marks), quality.id) else panic("the marks are Quality's")
}

pub fn sample_sheets() -> List<Sheet> { sheets_in(quality.id, sample.sample_walks()) }
