// How each grass went into a drought and came out of it. Here the day's part of a score is the
// point, so only the rater's lean is taken out.
import time
import ./points { Points, from_parts, parts_per_point, tenths_in }
import ./polish { gaps }
import ./raters { Rater, lean_of }
import ./ratings { Ratings, as_entered }
import ./sheet { Sheet }
import ./standings { Standings, exact_tenths, typical_score }
import ./trial { Drought, Trial }
import ./walk { least_alive }

part proofs/recovery

pub const days_either_side = 60

// A grass is back once it's this close to where it was before.
pub const close_enough: Points = 0.5

// A grass that came back fell again if it ends this far below its Before, or further, or ends dead.
pub const relapse: Points = 2.0

// A period's figure is for its typical walk, which may have skipped the grass. So it's only given
// if it's no further than this outside the grass's own readings.
pub const leeway: Points = 0.5

// The lowest score that there is. It's dead turf, whoever gives it.
pub const dead: Points = 1.0

pub type Phase = before | during | after

// A period runs up to 60 days from the drought, and stops where it reaches another one.
spec fn falls_in(phase: Phase, date: time.Date, drought: Drought, all: [Drought]) -> Bool {
  match phase {
    :before => 1 <= time.days_between(date, drought.first_day) <= 60
      and all.all(other => other.last_day < date or other.last_day >= drought.first_day)
    :during => drought.first_day <= date <= drought.last_day
    :after => 1 <= time.days_between(drought.last_day, date) <= 60
      and all.all(other => other.first_day > date or other.first_day <= drought.last_day)
  }
}

spec fn counts_in(phase: Phase, walk: Sheet, trial: Trial, drought: Drought) -> Bool {
  (any grass in 0..trial.field.grasses.size { not as_entered(trial, walk, grass).is_empty() })
    and falls_in(phase, walk.date, drought, trial.droughts)
}

// A walk doesn't count as before or after one drought if another lies in between.
pub fn phase_of(date: time.Date, drought: Drought, all: [Drought]) -> Phase? {
  claim every phase: Phase {
    (result == some(phase)) == falls_in(phase, date, drought, all)
  }

  claim (result is some(:during)) == (drought.first_day <= date <= drought.last_day)
  claim if result is some(:before) { date < drought.first_day }
  claim if result is some(:after) { date > drought.last_day }

  if date < drought.first_day {
    is_clear = not all.any(other => date <= other.last_day < drought.first_day)
    if is_clear and time.days_between(date, drought.first_day) <= days_either_side {
      :before
    } else {
      none
    }
  } else if date > drought.last_day {
    is_clear = not all.any(other => drought.last_day < other.first_day <= date)
    if is_clear and time.days_between(drought.last_day, date) <= days_either_side {
      :after
    } else {
      none
    }
  } else {
    :during
  }
}

// A grass's mean on one walk, less the rater's lean.
pub data Reading { date: time.Date, rater: Text, score: Points }

// Days are counted from the end of the drought.
pub type Comeback = by_day(Int) | not_by_day(Int) | fell_again(Int) | dead_before | unknown

// Just one comeback fits a grass's readings. As in the claims below, the numbers are written out,
// so that a slip in a constant can't change this too.
spec fn fits(
  comeback: Comeback,
  before: Points?,
  readings: [Reading],
  drought: Drought,
  are_leans_known: Bool,
) -> Bool {
  opaque

  start = before else return comeback is :unknown
  if start < 2.0 { return comeback is :dead_before }
  if not are_leans_known or readings.all(it => day_of(it, drought) <= 0) {
    return comeback is :unknown
  }

  came_back = readings.any(it => is_back(it, start, drought))
  ended_low = readings.any(
    it => is_last(it, readings) and (it.score.units <= start.units - 20 or it.score <= 1.0)
  )
  match comeback {
    :by_day(day) => not ended_low
      and readings.any(it => is_back(it, start, drought) and day_of(it, drought) == day)
      and not readings.any(it => is_back(it, start, drought) and day_of(it, drought) < day)
    :fell_again(day) => came_back and ended_low and ends_on(day, readings, drought)
    :not_by_day(day) => not came_back and ends_on(day, readings, drought)
    :dead_before | :unknown => false
  }
}

spec fn day_of(reading: Reading, drought: Drought) -> Int {
  time.days_between(drought.last_day, reading.date)
}

// A figure's units are tenths of a point.
spec fn is_back(reading: Reading, before: Points, drought: Drought) -> Bool {
  day_of(reading, drought) > 0 and reading.score.units >= before.units - 5
}

spec fn is_last(reading: Reading, all: [Reading]) -> Bool { all.all(it => it.date <= reading.date) }

spec fn ends_under_two(readings: [Reading]) -> Bool {
  opaque

  readings.any(it => is_last(it, readings) and it.score < 2.0)
}

spec fn ends_on(day: Int, readings: [Reading], drought: Drought) -> Bool {
  readings.any(it => is_last(it, readings) and day_of(it, drought) == day)
}

// A phase's score is none if the grass can't be ranked on that phase's walks alone, or if its
// readings there don't bear the score out.
pub type Recovery {
  pub readonly grass: Int,
  pub readonly before: Points?,
  pub readonly during: Points?,
  pub readonly after: Points?,
  pub readonly readings: List<Reading>,
  pub readonly comeback: Comeback,
}
  // No grass is said to be back if it was dead to begin with, ended dead, or ended well below where
  // it began.
  claim if @comeback is :by_day(_) {
    @before is some(before) and before >= 2.0 and every last in @readings {
      if @readings.all(it => it.date <= last.date) {
        last.score > before - 2.0 and last.score > 1.0
      }
    }
  }
  claim (@comeback is :dead_before) == (@before is some(before) and before < 2.0)
  // Only a score that was given can count against a grass.
  claim if @comeback is :fell_again(_) {
    @before is some(before) and any last in @readings {
      (last.score <= before - 2.0 or last.score <= 1.0)
        and @readings.all(it => it.date <= last.date)
    }
  }

pub fn Recovery.loss(self) -> Points? { (try @during) - (try @before) }

pub fn Recovery.net_change(self) -> Points? { (try @after) - (try @before) }

fn Recovery.ended_dead(self) -> Bool {
  claim result == ends_under_two(@readings)

  last_of(@readings) is some(last) and last.score < least_alive
}

// Walks have no time of day, so of several on the last day, the lowest is taken.
fn last_of(readings: [Reading]) -> Reading? { readings.max_by(it => (it.date, -it.score.units)) }

// `recoveries` has the highest After first, and the grasses with none last. `uncorrected` names the
// raters whose lean is needed and isn't known.
pub data Study { recoveries: List<Recovery>, uncorrected: List<Text> }

spec fn shows(rows: [Recovery], phase: Phase, scores: [Points?]) -> Bool {
  (every row in rows {
    0 <= row.grass < scores.size
      and scores[row.grass] == match phase {
        :before => row.before
        :during => row.during
        :after => row.after
      }
  }) and every grass, score in scores { score is none or rows.any(row => row.grass == grass) }
}

// No lean hides a 1, whether the grass got nothing else after the drought or only ended that way.
spec fn shows_death(
  readings: [Reading],
  grass: Int,
  trial: Trial,
  walks: [Sheet],
  drought: Drought,
) -> Bool {
  (not has_dead_end(trial, walks, grass) or ends_under_two(readings))
    and (not is_dead_after(trial, walks, grass, drought)
      or readings.all(it => it.date <= drought.last_day or it.score < 1.5))
}

spec fn is_dead_after(trial: Trial, walks: [Sheet], grass: Int, drought: Drought) -> Bool {
  every walk in walks {
    if walk.date > drought.last_day { as_entered(trial, walk, grass).all(score => score == 1) }
  }
}

// Whether one of these walks gave a grass nothing but 1s, and no later one scored it.
spec fn has_dead_end(trial: Trial, walks: [Sheet], grass: Int) -> Bool {
  any last in walks { leaves_dead(last, walks, trial, grass) }
}

spec fn leaves_dead(last: Sheet, walks: [Sheet], trial: Trial, grass: Int) -> Bool {
  not as_entered(trial, last, grass).is_empty()
    and as_entered(trial, last, grass).all(score => score == 1)
    and every walk in walks {
      walk.date <= last.date or as_entered(trial, walk, grass).is_empty()
    }
}

pub fn Study.of(trial: Trial, all_walks: [Sheet], drought: Drought) -> Study {
  spec their_leans = raters.raters_of(all_walks, Standings.of(Ratings.of(trial, all_walks)).levels)
  spec around =
    all_walks.filter(walk => any phase: Phase { counts_in(phase, walk, trial, drought) })

  // Each figure is from just its own period's walks, and every grass that has one has a row.
  claim every phase: Phase {
    spec its_walks = all_walks.filter(walk => counts_in(phase, walk, trial, drought))
    shows(result.recoveries, phase, typical_scores(trial, its_walks, their_leans))
  }

  claim result.uncorrected == unknown_leans(around, their_leans)
  claim every row in result.recoveries {
    row.readings == readings_of_each(trial, around, their_leans)[row.grass]
  }

  claim every row in result.recoveries {
    shows_death(row.readings, row.grass, trial, around, drought)
  }

  claim every row in result.recoveries {
    fits(row.comeback, row.before, row.readings, drought, result.uncorrected.is_empty())
  }

  leans = raters.raters_of(all_walks, Standings.of(Ratings.of(trial, all_walks)).levels)
  walks = walks_around(trial, all_walks, drought)
  before = typical_scores(trial, walks_in(:before, trial, all_walks, drought), leans)
  during = typical_scores(trial, walks_in(:during, trial, all_walks, drought), leans)
  after = typical_scores(trial, walks_in(:after, trial, all_walks, drought), leans)
  readings = readings_of_each(trial, walks, leans)
  uncorrected = unknown_leans(walks, leans)
  recoveries = recoveries_of(before, during, after, readings, drought, uncorrected.is_empty())
  Study { recoveries, uncorrected }
}

// Each list has an item for every grass.
fn recoveries_of(
  before: [Points?],
  during: [Points?],
  after: [Points?],
  all_readings: [List<Reading>],
  drought: Drought,
  are_leans_known: Bool,
) -> List<Recovery> {
  proved require before.size == all_readings.size
    and during.size == before.size
    and after.size == before.size
  claim shows(result, :before, before)
    and shows(result, :during, during)
    and shows(result, :after, after)
  claim every row in result {
    identical(row.readings, all_readings[row.grass])
      and fits(row.comeback, row.before, row.readings, drought, are_leans_known)
  }

  var recoveries = List<Recovery>()
  for grass, readings in all_readings {
    invariant shows(recoveries, :before, before[..grass])
      and shows(recoveries, :during, during[..grass])
      and shows(recoveries, :after, after[..grass])

    if before[grass] is none and during[grass] is none and after[grass] is none { continue }
    recoveries.push(Recovery {
      grass,
      before: before[grass],
      during: during[grass],
      after: after[grass],
      readings,
      comeback: comeback_of(before[grass], readings, drought, are_leans_known),
    })
  }

  recoveries.sort_by(it => if it.after is some(score) { (0, -score.units) } else { (1, 0) })
  recoveries
}

spec fn came_through(row: Recovery) -> Bool {
  row.after is some(after) and after >= 2.0 and not ends_under_two(row.readings)
}

// The grasses that came out of the drought best. Net change doesn't say, since dead turf loses
// nothing. Nor does After alone, since a typical score hides a late death.
pub fn Study.best(self) -> List<Recovery> {
  // No grass is called the best unless it came through, or while another that did has a higher
  // After.
  claim every winner in result {
    came_through(winner) and winner.after is some(top) and every other in @recoveries {
      if came_through(other) and other.after is some(after) { after <= top }
    }
  }

  // Nobody who ties is left out, and there's a best as soon as any grass came through.
  claim every winner in result {
    result == @recoveries.filter(it => came_through(it) and it.after == winner.after)
  }

  claim result.is_empty() == not @recoveries.any(came_through)

  top = @recoveries.filter(it => not it.ended_dead()).filter_map(it => it.after).max()
    else return []
  if top < least_alive { return [] }
  @recoveries.filter(it => it.after == top and not it.ended_dead())
}

// A grass that's ranked on nothing but 1s after a drought is never back, or the best.
pub proof fn dead_turf_never_recovers(trial: Trial, walks: [Sheet], drought: Drought) {
  spec walks_after = walks.filter(walk => counts_in(:after, walk, trial, drought))
  claim if Study.of(trial, walks, drought) returns study and study.best() returns best {
    every row in study.recoveries {
      if has_only_ones(trial, walks_after, row.grass) {
        row.comeback is not :by_day(_) and not best.has(row)
      }
    }
  }

  spec around = walks.filter(walk => any phase: Phase { counts_in(phase, walk, trial, drought) })
  if Study.of(trial, walks, drought) returns study {
    prove every row in study.recoveries {
      if has_only_ones(trial, walks_after, row.grass) { row.comeback is not :by_day(_) }
    } by {
      if has_only_ones(trial, walks_after, row.grass) {
        prove is_dead_after(trial, around, row.grass, drought)
        dead_readings_are_not_back(row, drought, study.uncorrected.is_empty())
      }
    }
  }
}

// However well a grass did until then, and whoever scored it, one that ended dead is never the
// best.
pub proof fn a_dead_end_is_never_the_best(trial: Trial, walks: [Sheet], drought: Drought) {
  spec around = walks.filter(walk => any phase: Phase { counts_in(phase, walk, trial, drought) })
  claim if Study.of(trial, walks, drought) returns study and study.best() returns best {
    every winner in best { not has_dead_end(trial, around, winner.grass) }
  }
}

// The grass with the highest After and the one with the lowest, if any has one.
pub fn Study.extremes(self) -> List<Int> {
  judged = @recoveries.filter(it => it.after is not none)
  [judged.first(), judged.last()].filter_map(it => it?.grass)
}

fn walks_around(trial: Trial, walks: [Sheet], drought: Drought) -> List<Sheet> {
  claim identical(result, walks.filter(walk => any phase: Phase {
    counts_in(phase, walk, trial, drought)
  }))

  walks.filter(walk => phase_of_walk(walk, trial, drought) is not none)
}

fn walks_in(phase: Phase, trial: Trial, walks: [Sheet], drought: Drought) -> List<Sheet> {
  claim identical(result, walks.filter(walk => counts_in(phase, walk, trial, drought)))

  walks.filter(walk => phase_of_walk(walk, trial, drought) == phase)
}

fn phase_of_walk(walk: Sheet, trial: Trial, drought: Drought) -> Phase? {
  phase = try phase_of(walk.date, drought, trial.droughts)
  if has_counted_score(walk, trial) { phase } else { none }
}

fn has_counted_score(walk: Sheet, trial: Trial) -> Bool {
  claim result
    == any grass in 0..trial.field.grasses.size { not as_entered(trial, walk, grass).is_empty() }

  Ratings.of(trial, [walk]).cells.any(row => not row[0].is_empty())
}

spec fn has_only_ones(trial: Trial, walks: [Sheet], grass: Int) -> Bool {
  every walk in walks { as_entered(trial, walk, grass).all(score => score == 1) }
}

// Whether a figure is no more than 0.5 above the highest reading, or below the lowest.
spec fn is_borne_out(tenths: Int, readings: [Reading]) -> Bool {
  (any reading in readings { tenths <= reading.score.units + 5 })
    and any reading in readings { tenths >= reading.score.units - 5 }
}

fn typical_scores(trial: Trial, walks: [Sheet], leans: [Rater]) -> List<Points?> {
  spec own = Standings.of(Ratings.of(trial, walks))
  claim result.size == trial.field.grasses.size

  // A grass has a figure for a period just when that period's walks rank it, and either it got
  // nothing but 1s, or its own readings bear the figure out.
  claim every grass, row in Ratings.of(trial, walks).means().rows {
    spec tenths = exact_tenths(gaps(row, own.levels), without_leans(own.levels, walks, leans))
    if own.grasses[grass].verdict is not :ranked(_) {
      result[grass] is none
    } else if has_only_ones(trial, walks, grass) {
      result[grass] is some(score) and score.units == min(tenths, 10)
    } else if is_borne_out(tenths, readings_of(row, walks, leans)) {
      result[grass] is some(score) and score.units == tenths
    } else {
      result[grass] is none
    }
  }

  // A 1 is dead turf, whoever gives it, and however the other grasses did.
  claim every grass, figure in result {
    if figure is some(score) and has_only_ones(trial, walks, grass) { score <= 1.0 }
  }

  // Any other figure is borne out by the grass's own readings, whichever walks skipped it.
  claim every grass, row in Ratings.of(trial, walks).means().rows {
    if result[grass] is some(score) and not has_only_ones(trial, walks, grass) {
      is_borne_out(score.units, readings_of(row, walks, leans))
    }
  }

  ratings = Ratings.of(trial, walks)
  (found, means) = (Standings.of(ratings), ratings.means())
  levels = without_leans(found.levels, walks, leans)
  List.filled_by(found.grasses.size, grass => {
    if found.score(grass) is none { return none }
    typical = try typical_score(polish.differences(means.rows[grass], found.levels), levels)
    is_dead = ratings.cells[grass].all(scores => scores.all(score => score == 1))
    if is_dead { return min(typical, dead) }
    if is_near(typical, readings_of(means.rows[grass], walks, leans)) { typical } else { none }
  })
}

fn is_near(figure: Points, readings: [Reading]) -> Bool {
  claim result == is_borne_out(figure.units, readings)

  readings.any(it => figure <= it.score + leeway)
    and readings.any(it => figure >= it.score - leeway)
}

// The levels that are known, each less its rater's lean.
fn without_leans(levels: [Int?], walks: [Sheet], leans: [Rater]) -> List<Int> {
  proved require levels.size == walks.size
  claim result.is_empty() == levels.all(it => it is none)

  polish.present(
    List.filled_by(walks.size, at => (try levels[at]) - (lean_of(leans, walks[at].rater) else 0))
  )
}

// If one person did all the walks, their lean is the same throughout, and doesn't matter.
fn unknown_leans(walks: [Sheet], leans: [Rater]) -> List<Text> {
  names = raters.names_of(walks.map(walk => walk.rater))
  if names.size == 1 { [] } else { names.filter(name => lean_of(leans, name) is none) }
}

spec fn is_reading_of(reading: Reading, mean: Int?, walk: Sheet, leans: [Rater]) -> Bool {
  parts = mean else return false
  lean = lean_of(leans, walk.rater) else 0
  reading.date == walk.date
    and reading.score.units
      == if parts == 12_000 and lean < 0 { 10 } else { tenths_in(parts - lean) }
}

fn readings_of_each(trial: Trial, walks: [Sheet], leans: [Rater]) -> List<List<Reading>> {
  claim result.size == trial.field.grasses.size
  claim every grass, row in Ratings.of(trial, walks).means().rows {
    result[grass] == readings_of(row, walks, leans)
  }

  claim every drought: Drought {
    every grass, own in result { shows_death(own, grass, trial, walks, drought) }
  } by {
    if has_dead_end(trial, walks, grass) { a_dead_end_reads_as_dead(trial, walks, leans, grass) }
    if is_dead_after(trial, walks, grass, drought) {
      ones_read_as_dead(trial, walks, leans, grass, drought)
    }
  }

  Ratings.of(trial, walks).means().rows.map(row => readings_of(row, walks, leans))
}

fn readings_of(means: [Int?], walks: [Sheet], leans: [Rater]) -> List<Reading> {
  proved require means.size == walks.size

  // There's a reading for each walk that scored the grass, and none for one that skipped it.
  spec scored = range_list(0, walks.size).filter(at => means[at] is not none)
  claim result.size == scored.size
    and every i, at in scored { is_reading_of(result[i], means[at], walks[at], leans) }

  // Turf that got nothing but 1s is never within 0.5 of a living Before, whoever scored it.
  claim every i, at in scored {
    if means[at] == some(12_000) { result[i].score < 1.5 }
  }

  var readings = List<Reading>()
  for at, walk in walks {
    spec so_far = range_list(0, at).filter(it => means[it] is not none)

    invariant readings.size == so_far.size
      and every i, it in so_far { is_reading_of(readings[i], means[it], walks[it], leans) }

    mean = means[at] else continue
    readings.push(Reading {
      date: walk.date,
      rater: walk.rater,
      score: less_lean(mean, lean_of(leans, walk.rater) else 0),
    })
  }

  readings
}

// A 1 is dead turf, and a strict rater has nothing lower to give it. So no lean lifts it.
fn less_lean(mean: Int, lean: Int) -> Points {
  from_parts(if mean == parts_per_point { min(mean, mean - lean) } else { mean - lean })
}

fn comeback_of(
  before: Points?,
  readings: [Reading],
  drought: Drought,
  are_leans_known: Bool,
) -> Comeback {
  claim fits(result, before, readings, drought, are_leans_known)

  start = before else return :unknown
  if start < least_alive { return :dead_before }

  // One generous walk would pass for a comeback.
  if not are_leans_known { return :unknown }

  last = last_of(readings) else return :unknown
  last_day = time.days_between(drought.last_day, last.date)
  if last_day <= 0 { return :unknown }

  back = readings
      .filter(it => it.date > drought.last_day and it.score >= start - close_enough)
      .min_by(it => it.date)
    else return :not_by_day(last_day)
  if last.score <= start - relapse or last.score <= dead { return :fell_again(last_day) }
  :by_day(time.days_between(drought.last_day, back.date))
}
