// The harm that a drought's rules must never do, which is to pass dead turf off as alive. This is
// for claims alone.
import ../raters { Rater }
import ../ratings { Ratings, as_entered }
import ../sheet { Sheet }
import ../trial { Drought, Trial }
import ./best { best_of }
import ./calendar { Phase, counts_in }
import ./comeback { fits }
import ./figures { has_only_ones }
import ./readings { Reading, ends_under_two, readings_of }
import ./recovery { Recovery, Study }

part proofs/dead_turf

// No lean hides a 1, whether the grass got nothing else after the drought or only ended that way.
pub spec fn shows_death(
  readings: [Reading],
  grass: Int,
  trial: Trial,
  walks: [Sheet],
  drought: Drought,
) -> Bool {
  (not has_dead_end(trial, walks, grass) or ends_under_two(readings))
    and (not is_dead_after(trial, walks, grass, drought)
      or readings.all(it => it.date <= drought.last_day or it.score < 1.5))
}

pub spec fn is_dead_after(trial: Trial, walks: [Sheet], grass: Int, drought: Drought) -> Bool {
  every walk in walks {
    if walk.date > drought.last_day { as_entered(trial, walk, grass).all(score => score == 1) }
  }
}

// Whether one of these walks gave a grass nothing but 1s, and no later one scored it.
pub spec fn has_dead_end(trial: Trial, walks: [Sheet], grass: Int) -> Bool {
  any last in walks { leaves_dead(last, walks, trial, grass) }
}

spec fn leaves_dead(last: Sheet, walks: [Sheet], trial: Trial, grass: Int) -> Bool {
  not as_entered(trial, last, grass).is_empty()
    and as_entered(trial, last, grass).all(score => score == 1)
    and every walk in walks {
      walk.date <= last.date or as_entered(trial, walk, grass).is_empty()
    }
}

// A grass that's ranked on nothing but 1s after a drought is never back, or the best.
pub proof fn dead_turf_never_recovers(trial: Trial, walks: [Sheet], drought: Drought) {
  spec walks_after = walks.filter(walk => counts_in(:after, walk, trial, drought))
  claim if Study.of(trial, walks, drought) returns study
      and best_of(study.recoveries) returns best {
    every row in study.recoveries {
      if has_only_ones(trial, walks_after, row.grass) {
        row.comeback is not :by_day(_) and not best.has(row)
      }
    }
  }

  spec around = walks.filter(walk => any phase: Phase { counts_in(phase, walk, trial, drought) })
  if Study.of(trial, walks, drought) returns study {
    prove every row in study.recoveries {
      if has_only_ones(trial, walks_after, row.grass) { row.comeback is not :by_day(_) }
    } by {
      if has_only_ones(trial, walks_after, row.grass) {
        prove is_dead_after(trial, around, row.grass, drought)
        dead_readings_are_not_back(row, drought, study.uncorrected.is_empty())
      }
    }
  }
}

// However well a grass did until then, and whoever scored it, one that ended dead is never the
// best.
pub proof fn a_dead_end_is_never_the_best(trial: Trial, walks: [Sheet], drought: Drought) {
  spec around = walks.filter(walk => any phase: Phase { counts_in(phase, walk, trial, drought) })
  claim if Study.of(trial, walks, drought) returns study
      and best_of(study.recoveries) returns best {
    every winner in best { not has_dead_end(trial, around, winner.grass) }
  }
}
