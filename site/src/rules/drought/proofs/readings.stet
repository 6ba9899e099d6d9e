part of readings

proof fn no_lean_lifts_ones(
  trial: Trial,
  sheets: [Sheet],
  leans: [Rater],
  grass: Int,
  drought: Drought,
) {
  require 0 <= grass < trial.field.grasses.size
  require sheets.all(it => it.date <= drought.last_day or has_only_ones(trial, it, grass))
  claim every reading in readings_of(Ratings.of(trial, sheets).means().rows[grass], sheets, leans) {
    if reading.date > drought.last_day { reading.score <= 1.0 }
  }
}

proof fn ending_on_ones_reads_as_dead(trial: Trial, sheets: [Sheet], leans: [Rater], grass: Int) {
  require 0 <= grass < trial.field.grasses.size and ends_on_ones(trial, sheets, grass)
  claim ends_dead(readings_of(Ratings.of(trial, sheets).means().rows[grass], sheets, leans))

  if Ratings.of(trial, sheets).means() returns means {
    spec row = means.rows[grass]
    if range_list(0, sheets.size).first_where(at => is_last_of_ones(row, sheets, at))
        is some(last) {
      a_last_mean_of_ones_is_dead(row, sheets, leans, last)
    }
  }
}

spec fn is_last_of_ones(means: [Int?], sheets: [Sheet], last: Int) -> Bool {
  means.size == sheets.size
    and 0 <= last < sheets.size
    and is_mean_of_ones(means[last])
    and every at, sheet in sheets { means[at] is none or sheet.date <= sheets[last].date }
}

proof fn a_last_mean_of_ones_is_dead(means: [Int?], sheets: [Sheet], leans: [Rater], last: Int) {
  require is_last_of_ones(means, sheets, last)

  spec readings = readings_of(means, sheets, leans)
  claim ends_dead(readings)

  spec scored = range_list(0, sheets.size).filter(at => means[at] is not none)
  prove scored.has(last)
  prove every reading in readings { reading.date <= sheets[last].date }
}
