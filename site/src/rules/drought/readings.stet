// What each walk says of a grass. Around a drought the day's part of a score is the point, so only
// the rater's lean is taken out.
import time
import ../points { Points, from_parts, parts_per_point, tenths_in }
import ../raters { Rater, lean_of }
import ../ratings { Ratings, as_entered }
import ../sheet { Sheet }
import ../trial { Drought, Trial }

part proofs/readings

// A strict rater has nothing lower to give, so a 1 means the same from anyone.
pub const lowest_score: Points = 1.0

// A grass's mean on one walk, less the rater's lean.
pub data Reading { date: time.Date, rater: Text, score: Points }

// Whether a walk gave a grass no score but 1, which is also true if it gave none.
pub spec fn has_only_ones(trial: Trial, sheet: Sheet, grass: Int) -> Bool {
  as_entered(trial, sheet, grass).all(score => score == 1)
}

// Whether one of these walks gave a grass nothing but 1s, and no later one scored it.
pub spec fn ends_on_ones(trial: Trial, sheets: [Sheet], grass: Int) -> Bool {
  any last in sheets {
    not as_entered(trial, last, grass).is_empty()
      and has_only_ones(trial, last, grass)
      and every sheet in sheets {
        sheet.date <= last.date or as_entered(trial, sheet, grass).is_empty()
      }
  }
}

// Means and leans are in parts, of which a point has 12,000. No score is under 1, so only 1s have a
// mean of exactly one point.
spec fn is_mean_of_ones(mean: Int?) -> Bool { mean == some(12_000) }

// A figure's units are tenths of a point, so 10 is 1.0.
spec fn is_reading_of(reading: Reading, mean: Int?, sheet: Sheet, leans: [Rater]) -> Bool {
  parts = mean else return false
  lean = lean_of(leans, sheet.rater) else 0
  reading.date == sheet.date
    and reading.score.units
      == if is_mean_of_ones(mean) and lean < 0 { 10 } else { tenths_in(parts - lean) }
}

pub fn readings_of_each(trial: Trial, sheets: [Sheet], leans: [Rater]) -> List<List<Reading>> {
  claim result.size == trial.field.grasses.size
  claim every grass, row in Ratings.of(trial, sheets).means().rows {
    result[grass] == readings_of(row, sheets, leans)
  }

  // No lean hides a 1, whether the grass ended on 1s or got nothing else after a drought.
  claim every grass, own in result {
    if ends_on_ones(trial, sheets, grass) { ends_dead(own) }
  } by {
    if ends_on_ones(trial, sheets, grass) {
      ending_on_ones_reads_as_dead(trial, sheets, leans, grass)
    }
  }

  claim every drought: Drought {
    every grass, own in result {
      if sheets.all(it => it.date <= drought.last_day or has_only_ones(trial, it, grass)) {
        own.all(it => it.date <= drought.last_day or it.score <= 1.0)
      }
    }
  } by {
    if sheets.all(it => it.date <= drought.last_day or has_only_ones(trial, it, grass)) {
      no_lean_lifts_ones(trial, sheets, leans, grass, drought)
    }
  }

  Ratings.of(trial, sheets).means().rows.map(row => readings_of(row, sheets, leans))
}

pub fn readings_of(means: [Int?], sheets: [Sheet], leans: [Rater]) -> List<Reading> {
  proved require means.size == sheets.size

  // There's a reading for each walk that scored the grass, and none for one that skipped it.
  spec scored = range_list(0, sheets.size).filter(at => means[at] is not none)
  claim result.size == scored.size
    and every i, at in scored { is_reading_of(result[i], means[at], sheets[at], leans) }

  // Turf that got nothing but 1s reads 1.0 at most, whoever scored it.
  claim every i, at in scored {
    if is_mean_of_ones(means[at]) { result[i].score <= 1.0 }
  }

  var readings = List<Reading>()
  for at, sheet in sheets {
    spec so_far = range_list(0, at).filter(it => means[it] is not none)

    invariant readings.size == so_far.size
      and every i, it in so_far { is_reading_of(readings[i], means[it], sheets[it], leans) }

    mean = means[at] else continue
    readings.push(Reading {
      date: sheet.date,
      rater: sheet.rater,
      score: less_lean(mean, lean_of(leans, sheet.rater) else 0),
    })
  }

  readings
}

// A generous rater's lean can lower a mean of nothing but 1s, and a strict one's can't lift it.
fn less_lean(mean: Int, lean: Int) -> Points {
  from_parts(if mean == parts_per_point { min(mean, mean - lean) } else { mean - lean })
}

pub spec fn is_last(reading: Reading, all: [Reading]) -> Bool {
  all.all(it => it.date <= reading.date)
}

// Turf that reads under 2.0 is dead, or as good as dead.
pub spec fn ends_dead(readings: [Reading]) -> Bool {
  opaque

  readings.any(it => is_last(it, readings) and it.score < 2.0)
}

// Walks have no time of day, so of several on the last day, the lowest is taken.
pub fn last_of(readings: [Reading]) -> Reading? {
  readings.max_by(it => (it.date, -it.score.units))
}

// If one person did all the walks, their lean is the same throughout, and doesn't matter.
pub fn unknown_leans(sheets: [Sheet], leans: [Rater]) -> List<Text> {
  names = raters.names_of(sheets.map(sheet => sheet.rater))
  if names.size == 1 { [] } else { names.filter(name => lean_of(leans, name) is none) }
}
