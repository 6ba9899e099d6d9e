// How each grass went into a drought and came out of it. This gathers what the other files here
// work out into a row for each grass.
import ../points { Points }
import ../raters
import ../ratings { Ratings }
import ../sheet { Sheet }
import ../standings { Standings }
import ../trial { Drought, Trial }
import ./calendar { Phase, counts_in, walks_around, walks_in }
import ./comeback { Comeback, comeback_of, fits }
import ./figures { typical_scores }
import ./readings {
  Reading, ends_dead, ends_on_ones, has_only_ones, readings_of_each, unknown_leans,
}

// A phase's score is none if the grass can't be ranked on that phase's walks alone, or if its
// readings there don't bear the score out.
pub type Recovery {
  pub readonly grass: Int,
  pub readonly before: Points?,
  pub readonly during: Points?,
  pub readonly after: Points?,
  pub readonly readings: List<Reading>,
  pub readonly comeback: Comeback,
}
  // No grass is said to be back if it was dead to begin with, ended at 1.0 or lower, or ended well
  // below where it began.
  claim if @comeback is :by_day(_) {
    @before is some(before) and before >= 2.0 and every last in @readings {
      if @readings.all(it => it.date <= last.date) {
        last.score > before - 2.0 and last.score > 1.0
      }
    }
  }
  claim (@comeback is :dead_before) == (@before is some(before) and before < 2.0)
  // Only a score that was given can count against a grass.
  claim if @comeback is :fell_again(_) {
    @before is some(before) and any last in @readings {
      (last.score <= before - 2.0 or last.score <= 1.0)
        and @readings.all(it => it.date <= last.date)
    }
  }

pub fn Recovery.loss(self) -> Points? { (try @during) - (try @before) }

pub fn Recovery.net_change(self) -> Points? { (try @after) - (try @before) }

// `recoveries` has the highest After first, and the grasses with none last. `uncorrected` names the
// raters whose lean is needed and isn't known.
pub data Study { recoveries: List<Recovery>, uncorrected: List<Text> }

spec fn shows(rows: [Recovery], phase: Phase, scores: [Points?]) -> Bool {
  (every row in rows {
    0 <= row.grass < scores.size
      and scores[row.grass] == match phase {
        :before => row.before
        :during => row.during
        :after => row.after
      }
  }) and every grass, score in scores { score is none or rows.any(row => row.grass == grass) }
}

pub fn Study.of(trial: Trial, all_walks: [Sheet], drought: Drought) -> Study {
  spec their_leans = raters.raters_of(all_walks, Standings.of(Ratings.of(trial, all_walks)).levels)
  spec around =
    all_walks.filter(walk => any phase: Phase { counts_in(phase, walk, trial, drought) })

  // Each figure is from just its own period's walks, and every grass that has one has a row.
  claim every phase: Phase {
    spec its_walks = all_walks.filter(walk => counts_in(phase, walk, trial, drought))
    shows(result.recoveries, phase, typical_scores(trial, its_walks, their_leans))
  }

  claim result.uncorrected == unknown_leans(around, their_leans)
  claim every row in result.recoveries {
    row.readings == readings_of_each(trial, around, their_leans)[row.grass]
  }

  // These two only hand on what `readings_of_each` claims of 1s, for the proofs in dead_turf.stet.
  claim every row in result.recoveries {
    if ends_on_ones(trial, around, row.grass) { ends_dead(row.readings) }
  }

  claim every row in result.recoveries {
    if around.all(it => it.date <= drought.last_day or has_only_ones(trial, it, row.grass)) {
      row.readings.all(it => it.date <= drought.last_day or it.score <= 1.0)
    }
  }

  claim every row in result.recoveries {
    fits(row.comeback, row.before, row.readings, drought, result.uncorrected.is_empty())
  }

  leans = raters.raters_of(all_walks, Standings.of(Ratings.of(trial, all_walks)).levels)
  walks = walks_around(trial, all_walks, drought)
  before = typical_scores(trial, walks_in(:before, trial, all_walks, drought), leans)
  during = typical_scores(trial, walks_in(:during, trial, all_walks, drought), leans)
  after = typical_scores(trial, walks_in(:after, trial, all_walks, drought), leans)
  readings = readings_of_each(trial, walks, leans)
  uncorrected = unknown_leans(walks, leans)
  recoveries = recoveries_of(before, during, after, readings, drought, uncorrected.is_empty())
  Study { recoveries, uncorrected }
}

// Each list has an item for every grass.
fn recoveries_of(
  before: [Points?],
  during: [Points?],
  after: [Points?],
  all_readings: [List<Reading>],
  drought: Drought,
  are_leans_known: Bool,
) -> List<Recovery> {
  proved require before.size == all_readings.size
    and during.size == before.size
    and after.size == before.size
  claim shows(result, :before, before)
    and shows(result, :during, during)
    and shows(result, :after, after)
  claim every row in result {
    identical(row.readings, all_readings[row.grass])
      and fits(row.comeback, row.before, row.readings, drought, are_leans_known)
  }

  var recoveries = List<Recovery>()
  for grass, readings in all_readings {
    invariant shows(recoveries, :before, before[..grass])
      and shows(recoveries, :during, during[..grass])
      and shows(recoveries, :after, after[..grass])

    if before[grass] is none and during[grass] is none and after[grass] is none { continue }
    recoveries.push(Recovery {
      grass,
      before: before[grass],
      during: during[grass],
      after: after[grass],
      readings,
      comeback: comeback_of(before[grass], readings, drought, are_leans_known),
    })
  }

  recoveries.sort_by(it => if it.after is some(score) { (0, -score.units) } else { (1, 0) })
  recoveries
}

// The grass with the highest After and the one with the lowest, if any has one.
pub fn Study.extremes(self) -> List<Int> {
  judged = @recoveries.filter(it => it.after is not none)
  [judged.first(), judged.last()].filter_map(it => it?.grass)
}
