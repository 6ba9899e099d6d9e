import time
import ./layout
import ./sample
import ./sheet { Sheet }
import ./trial { Trial }
import ./walk { Score, Walk }

pub fn day(text: Str) -> time.Date { time.Date.parse(text) else panic("that's not a date") }

pub fn trial_of(map: Str) -> Trial {
  Trial {
    id: "trial",
    name: "Test trial",
    field: layout.read_map(map) catch e { panic("{e.message()}") },
  }
}

// `marks` has a character for each plot, in the order of their numbers. That's a score, an x for a
// skip, or a dot for a plot that wasn't reached. Spaces are only for the reader.
pub fn walk_of(trial: Trial, date: Str, rater: Str, marks: Str) -> Walk {
  var walk = Walk("{date} {rater} {marks}", trial.id, day(date), rater)
  for at, mark in marks.replace(" ", "").bytes {
    plot = trial.field.plots[at].number()
    if mark == 'x' { walk.enter(plot, :skipped) }
    if mark.is_digit() { walk.enter(plot, :scored(Score(mark - '0'))) }
  }

  walk
}

pub fn sheet_of(trial: Trial, date: Str, rater: Str, marks: Str) -> Sheet {
  Sheet.of(walk_of(trial, date, rater, marks))
}

pub fn sample_sheets() -> List<Sheet> { sample.sample_walks().map(walk => Sheet.of(walk)) }
