part of readings

proof fn no_lean_lifts_ones(
  trial: Trial,
  walks: [Sheet],
  leans: [Rater],
  grass: Int,
  drought: Drought,
) {
  require 0 <= grass < trial.field.grasses.size
  require walks.all(it => it.date <= drought.last_day or has_only_ones(trial, it, grass))
  claim every reading in readings_of(Ratings.of(trial, walks).means().rows[grass], walks, leans) {
    if reading.date > drought.last_day { reading.score <= 1.0 }
  }
}

proof fn ending_on_ones_reads_as_dead(trial: Trial, walks: [Sheet], leans: [Rater], grass: Int) {
  require 0 <= grass < trial.field.grasses.size and ends_on_ones(trial, walks, grass)
  claim ends_dead(readings_of(Ratings.of(trial, walks).means().rows[grass], walks, leans))

  if Ratings.of(trial, walks).means() returns means {
    spec row = means.rows[grass]
    if range_list(0, walks.size).first_where(at => is_last_of_ones(row, walks, at)) is some(last) {
      a_last_mean_of_ones_is_dead(row, walks, leans, last)
    }
  }
}

spec fn is_last_of_ones(means: [Int?], walks: [Sheet], last: Int) -> Bool {
  means.size == walks.size
    and 0 <= last < walks.size
    and is_mean_of_ones(means[last])
    and every at, walk in walks { means[at] is none or walk.date <= walks[last].date }
}

proof fn a_last_mean_of_ones_is_dead(means: [Int?], walks: [Sheet], leans: [Rater], last: Int) {
  require is_last_of_ones(means, walks, last)

  spec readings = readings_of(means, walks, leans)
  claim ends_dead(readings)

  spec scored = range_list(0, walks.size).filter(at => means[at] is not none)
  prove scored.has(last)
  prove every reading in readings { reading.date <= walks[last].date }
}
