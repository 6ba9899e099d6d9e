part of recovery

proof fn ones_read_as_dead(
  trial: Trial,
  walks: [Sheet],
  leans: [Rater],
  grass: Int,
  drought: Drought,
) {
  require 0 <= grass < trial.field.grasses.size
  require every walk in walks {
    if walk.date > drought.last_day { as_entered(trial, walk, grass).all(score => score == 1) }
  }

  claim every reading in readings_of(Ratings.of(trial, walks).means().rows[grass], walks, leans) {
    if reading.date > drought.last_day { reading.score < 1.5 }
  }
}

proof fn dead_readings_are_not_back(row: Recovery, drought: Drought, are_leans_known: Bool) {
  require fits(row.comeback, row.before, row.readings, drought, are_leans_known)
  require every reading in row.readings {
    if reading.date > drought.last_day { reading.score < 1.5 }
  }

  claim row.comeback is not :by_day(_)
}
