// How each grass went into a drought and came out of it. This gathers what the other files here
// work out into a row for each grass.
import ../points { Points }
import ../raters
import ../ratings { Ratings }
import ../sheet { Sheet }
import ../standings { Standings }
import ../trial { Drought, Trial }
import ./calendar { Period, counts_in, sheets_around, sheets_for }
import ./comeback { Comeback, comeback_of, fits }
import ./figures { typical_scores }
import ./readings {
  Reading, ends_dead, ends_on_ones, has_only_ones, readings_of_each, unknown_leans,
}

// A period's score is none if the grass can't be ranked on that period's walks alone, or if its
// readings there don't bear the score out.
pub type Recovery {
  pub readonly grass: Int,
  pub readonly before: Points?,
  pub readonly during: Points?,
  pub readonly after: Points?,
  pub readonly readings: List<Reading>,
  pub readonly comeback: Comeback,
}
  // No grass is said to be back if it was dead to begin with, ended at 1.0 or lower, or ended well
  // below where it began.
  claim if @comeback is :by_day(_) {
    @before is some(before) and before >= 2.0 and every last in @readings {
      if @readings.all(it => it.date <= last.date) {
        last.score > before - 2.0 and last.score > 1.0
      }
    }
  }
  claim (@comeback is :dead_before) == (@before is some(before) and before < 2.0)
  // Only a score that was given can count against a grass.
  claim if @comeback is :fell_again(_) {
    @before is some(before) and any last in @readings {
      (last.score <= before - 2.0 or last.score <= 1.0)
        and @readings.all(it => it.date <= last.date)
    }
  }

fn Recovery.has_a_figure(self) -> Bool {
  @before is not none or @during is not none or @after is not none
}

pub fn Recovery.loss(self) -> Points? { (try @during) - (try @before) }

pub fn Recovery.net_change(self) -> Points? { (try @after) - (try @before) }

// `recoveries` has the highest After first, and the grasses with none last. `uncorrected` names the
// raters whose lean is needed and isn't known.
pub data Study { recoveries: List<Recovery>, uncorrected: List<Text> }

spec fn shows(rows: [Recovery], period: Period, scores: [Points?]) -> Bool {
  (every row in rows {
    0 <= row.grass < scores.size
      and scores[row.grass] == match period {
        :before => row.before
        :during => row.during
        :after => row.after
      }
  }) and every grass, score in scores { score is none or rows.any(row => row.grass == grass) }
}

pub fn Study.of(trial: Trial, all_sheets: [Sheet], drought: Drought) -> Study {
  spec their_leans =
    raters.raters_of(all_sheets, Standings.of(Ratings.of(trial, all_sheets)).levels)
  spec around =
    all_sheets.filter(sheet => any period: Period { counts_in(period, sheet, trial, drought) })

  // Each figure is from just its own period's walks, and every grass that has one has a row.
  claim every period: Period {
    spec its_sheets = all_sheets.filter(sheet => counts_in(period, sheet, trial, drought))
    shows(result.recoveries, period, typical_scores(trial, its_sheets, their_leans))
  }

  claim result.uncorrected == unknown_leans(around, their_leans)
  claim every row in result.recoveries {
    row.readings == readings_of_each(trial, around, their_leans)[row.grass]
  }

  // These two only hand on what `readings_of_each` claims of 1s, for the proofs in dead_turf.stet.
  claim every row in result.recoveries {
    if ends_on_ones(trial, around, row.grass) { ends_dead(row.readings) }
  }

  claim every row in result.recoveries {
    if around.all(it => it.date <= drought.last_day or has_only_ones(trial, it, row.grass)) {
      row.readings.all(it => it.date <= drought.last_day or it.score <= 1.0)
    }
  }

  claim every row in result.recoveries {
    fits(row.comeback, row.before, row.readings, drought, result.uncorrected.is_empty())
  }

  leans = raters.raters_of(all_sheets, Standings.of(Ratings.of(trial, all_sheets)).levels)
  sheets = sheets_around(trial, all_sheets, drought)
  before = typical_scores(trial, sheets_for(:before, trial, all_sheets, drought), leans)
  during = typical_scores(trial, sheets_for(:during, trial, all_sheets, drought), leans)
  after = typical_scores(trial, sheets_for(:after, trial, all_sheets, drought), leans)
  readings = readings_of_each(trial, sheets, leans)
  uncorrected = unknown_leans(sheets, leans)
  rows = List.filled_by(readings.size, grass => Recovery {
    grass,
    before: before[grass],
    during: during[grass],
    after: after[grass],
    readings: readings[grass],
    comeback: comeback_of(before[grass], readings[grass], drought, uncorrected.is_empty()),
  })

  prove shows(rows, :before, before) and shows(rows, :during, during) and shows(rows, :after, after)
  Study { recoveries: as_listed(rows), uncorrected }
}

// The rows that have any figure, with the highest After first.
fn as_listed(take rows: List<Recovery>) -> List<Recovery> {
  // These only help to prove the claims of `Study.of`.
  claim every row in result { (old rows).has(row) }
  claim every period: Period {
    every figures: List<Points?> {
      if shows(old rows, period, figures) { shows(result, period, figures) }
    }
  }

  rows.retain(it => it.has_a_figure())
  rows.sort_by(it => if it.after is some(score) { (0, -score.units) } else { (1, 0) })
  rows
}

// The grass with the highest After and the one with the lowest, if any has one.
pub fn Study.extremes(self) -> List<Int> {
  judged = @recoveries.filter(it => it.after is not none)
  [judged.first(), judged.last()].filter_map(it => it?.grass)
}
