part of dead_turf

import ../comeback

pub proof fn ones_read_as_dead(
  trial: Trial,
  walks: [Sheet],
  leans: [Rater],
  grass: Int,
  drought: Drought,
) {
  require 0 <= grass < trial.field.grasses.size and is_dead_after(trial, walks, grass, drought)
  claim every reading in readings_of(Ratings.of(trial, walks).means().rows[grass], walks, leans) {
    if reading.date > drought.last_day { reading.score < 1.5 }
  }
}

proof fn dead_readings_are_not_back(row: Recovery, drought: Drought, are_leans_known: Bool) {
  require comeback.fits(row.comeback, row.before, row.readings, drought, are_leans_known)
  require every reading in row.readings {
    if reading.date > drought.last_day { reading.score < 1.5 }
  }

  claim row.comeback is not :by_day(_)
}

pub proof fn a_dead_end_reads_as_dead(trial: Trial, walks: [Sheet], leans: [Rater], grass: Int) {
  require 0 <= grass < trial.field.grasses.size and has_dead_end(trial, walks, grass)
  claim ends_under_two(readings_of(Ratings.of(trial, walks).means().rows[grass], walks, leans))

  if Ratings.of(trial, walks).means() returns means
      and walks.find_where(walk => leaves_dead(walk, walks, trial, grass)) is some(last) {
    last_ones_read_as_dead(means.rows[grass], walks, leans, last)
  }
}

proof fn last_ones_read_as_dead(means: [Int?], walks: [Sheet], leans: [Rater], last: Size) {
  require means.size == walks.size and last < walks.size and means[last] == some(12_000)
  require every at, walk in walks { means[at] is none or walk.date <= walks[last].date }

  spec readings = readings_of(means, walks, leans)
  claim ends_under_two(readings)

  spec scored = range_list(0, walks.size).filter(at => means[at] is not none)
  prove scored.has(last)
  prove every reading in readings { reading.date <= walks[last].date }
}
