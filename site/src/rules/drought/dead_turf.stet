// The harm that a drought's rules must never do, which is to pass dead turf off as alive.
//
// The rules call a grass dead when its Before or its last reading is under 2.0, with the leans
// taken out. These claims start from the scores as entered, and show that no lean hides 1s.
import ../sheet { Sheet }
import ../trial { Drought, Trial }
import ./best { best_of }
import ./calendar { Period, counts_in }
import ./comeback { fits }
import ./readings { ends_on_ones, has_only_ones }
import ./recovery { Recovery, Study }

// A grass that got nothing but 1s after a drought is never back, or the best.
pub proof fn only_ones_never_recover(trial: Trial, sheets: [Sheet], drought: Drought) {
  spec sheets_after = sheets.filter(sheet => counts_in(:after, sheet, trial, drought))
  claim if Study.of(trial, sheets, drought) returns study
      and best_of(study.recoveries) returns best {
    every row in study.recoveries {
      if sheets_after.all(it => has_only_ones(trial, it, row.grass)) {
        row.comeback is not :by_day(_) and not best.has(row)
      }
    }
  }

  spec around =
    sheets.filter(sheet => any period: Period { counts_in(period, sheet, trial, drought) })
  if Study.of(trial, sheets, drought) returns study {
    prove every row in study.recoveries {
      if sheets_after.all(it => has_only_ones(trial, it, row.grass)) {
        row.comeback is not :by_day(_)
      }
    } by {
      if sheets_after.all(it => has_only_ones(trial, it, row.grass)) {
        prove around.all(it => it.date <= drought.last_day or has_only_ones(trial, it, row.grass))
        ones_are_not_back(row, drought, study.uncorrected.is_empty())
      }
    }
  }
}

// However well a grass did until then, and whoever scored it, one that ended on 1s is never the
// best.
pub proof fn ending_on_ones_is_never_best(trial: Trial, sheets: [Sheet], drought: Drought) {
  spec around =
    sheets.filter(sheet => any period: Period { counts_in(period, sheet, trial, drought) })
  claim if Study.of(trial, sheets, drought) returns study
      and best_of(study.recoveries) returns best {
    every winner in best { not ends_on_ones(trial, around, winner.grass) }
  }
}

proof fn ones_are_not_back(row: Recovery, drought: Drought, are_leans_known: Bool) {
  require fits(row.comeback, row.before, row.readings, drought, are_leans_known)
  require every reading in row.readings {
    if reading.date > drought.last_day { reading.score <= 1.0 }
  }

  claim row.comeback is not :by_day(_)
}
