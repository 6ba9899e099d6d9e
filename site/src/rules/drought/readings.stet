// What each walk says of a grass. Around a drought the day's part of a score is the point, so only
// the rater's lean is taken out.
import time
import ../points { Points, from_parts, parts_per_point, tenths_in }
import ../raters { Rater, lean_of }
import ../ratings { Ratings }
import ../sheet { Sheet }
import ../trial { Drought, Trial }
import ./dead_turf {
  a_dead_end_reads_as_dead, has_dead_end, is_dead_after, ones_read_as_dead, shows_death,
}

// The lowest score that there is. It's dead turf, whoever gives it.
pub const dead: Points = 1.0

// A grass's mean on one walk, less the rater's lean.
pub data Reading { date: time.Date, rater: Text, score: Points }

spec fn is_reading_of(reading: Reading, mean: Int?, walk: Sheet, leans: [Rater]) -> Bool {
  parts = mean else return false
  lean = lean_of(leans, walk.rater) else 0
  reading.date == walk.date
    and reading.score.units
      == if parts == 12_000 and lean < 0 { 10 } else { tenths_in(parts - lean) }
}

pub fn readings_of_each(trial: Trial, walks: [Sheet], leans: [Rater]) -> List<List<Reading>> {
  claim result.size == trial.field.grasses.size
  claim every grass, row in Ratings.of(trial, walks).means().rows {
    result[grass] == readings_of(row, walks, leans)
  }

  claim every drought: Drought {
    every grass, own in result { shows_death(own, grass, trial, walks, drought) }
  } by {
    if has_dead_end(trial, walks, grass) { a_dead_end_reads_as_dead(trial, walks, leans, grass) }
    if is_dead_after(trial, walks, grass, drought) {
      ones_read_as_dead(trial, walks, leans, grass, drought)
    }
  }

  Ratings.of(trial, walks).means().rows.map(row => readings_of(row, walks, leans))
}

pub fn readings_of(means: [Int?], walks: [Sheet], leans: [Rater]) -> List<Reading> {
  proved require means.size == walks.size

  // There's a reading for each walk that scored the grass, and none for one that skipped it.
  spec scored = range_list(0, walks.size).filter(at => means[at] is not none)
  claim result.size == scored.size
    and every i, at in scored { is_reading_of(result[i], means[at], walks[at], leans) }

  // Turf that got nothing but 1s is never within 0.5 of a living Before, whoever scored it.
  claim every i, at in scored {
    if means[at] == some(12_000) { result[i].score < 1.5 }
  }

  var readings = List<Reading>()
  for at, walk in walks {
    spec so_far = range_list(0, at).filter(it => means[it] is not none)

    invariant readings.size == so_far.size
      and every i, it in so_far { is_reading_of(readings[i], means[it], walks[it], leans) }

    mean = means[at] else continue
    readings.push(Reading {
      date: walk.date,
      rater: walk.rater,
      score: less_lean(mean, lean_of(leans, walk.rater) else 0),
    })
  }

  readings
}

// A 1 is dead turf, and a strict rater has nothing lower to give it. So no lean lifts it.
fn less_lean(mean: Int, lean: Int) -> Points {
  from_parts(if mean == parts_per_point { min(mean, mean - lean) } else { mean - lean })
}

pub spec fn is_last(reading: Reading, all: [Reading]) -> Bool {
  all.all(it => it.date <= reading.date)
}

pub spec fn ends_under_two(readings: [Reading]) -> Bool {
  opaque

  readings.any(it => is_last(it, readings) and it.score < 2.0)
}

// Walks have no time of day, so of several on the last day, the lowest is taken.
pub fn last_of(readings: [Reading]) -> Reading? {
  readings.max_by(it => (it.date, -it.score.units))
}

// If one person did all the walks, their lean is the same throughout, and doesn't matter.
pub fn unknown_leans(walks: [Sheet], leans: [Rater]) -> List<Text> {
  names = raters.names_of(walks.map(walk => walk.rater))
  if names.size == 1 { [] } else { names.filter(name => lean_of(leans, name) is none) }
}
