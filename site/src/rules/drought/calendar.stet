// Which walks are before a drought, in it, or after it.
import time
import ../ratings { Ratings, as_entered }
import ../sheet { Sheet }
import ../trial { Drought, Trial }

pub const days_either_side = 60

pub type Period = before | during | after

// A period runs up to 60 days from the drought, and stops where it reaches another one.
spec fn falls_in(period: Period, date: time.Date, drought: Drought, all: [Drought]) -> Bool {
  match period {
    :before => 1 <= time.days_between(date, drought.first_day) <= 60
      and all.all(other => other.last_day < date or other.last_day >= drought.first_day)
    :during => drought.first_day <= date <= drought.last_day
    :after => 1 <= time.days_between(drought.last_day, date) <= 60
      and all.all(other => other.first_day > date or other.first_day <= drought.last_day)
  }
}

pub spec fn counts_in(period: Period, sheet: Sheet, trial: Trial, drought: Drought) -> Bool {
  (any grass in 0..trial.field.grasses.size { not as_entered(trial, sheet, grass).is_empty() })
    and falls_in(period, sheet.date, drought, trial.droughts)
}

// A walk doesn't count as before or after one drought if another lies in between.
pub fn period_of(date: time.Date, drought: Drought, all: [Drought]) -> Period? {
  claim every period: Period {
    (result == some(period)) == falls_in(period, date, drought, all)
  }

  if date < drought.first_day {
    is_clear = not all.any(other => date <= other.last_day < drought.first_day)
    if is_clear and time.days_between(date, drought.first_day) <= days_either_side {
      :before
    } else {
      none
    }
  } else if date > drought.last_day {
    is_clear = not all.any(other => drought.last_day < other.first_day <= date)
    if is_clear and time.days_between(drought.last_day, date) <= days_either_side {
      :after
    } else {
      none
    }
  } else {
    :during
  }
}

pub fn sheets_around(trial: Trial, sheets: [Sheet], drought: Drought) -> List<Sheet> {
  claim identical(result, sheets.filter(sheet => any period: Period {
    counts_in(period, sheet, trial, drought)
  }))

  sheets.filter(sheet => period_of_sheet(sheet, trial, drought) is not none)
}

pub fn sheets_for(period: Period, trial: Trial, sheets: [Sheet], drought: Drought) -> List<Sheet> {
  claim identical(result, sheets.filter(sheet => counts_in(period, sheet, trial, drought)))

  sheets.filter(sheet => period_of_sheet(sheet, trial, drought) == period)
}

fn period_of_sheet(sheet: Sheet, trial: Trial, drought: Drought) -> Period? {
  period = try period_of(sheet.date, drought, trial.droughts)
  if has_counted_score(sheet, trial) { period } else { none }
}

fn has_counted_score(sheet: Sheet, trial: Trial) -> Bool {
  claim result
    == any grass in 0..trial.field.grasses.size { not as_entered(trial, sheet, grass).is_empty() }

  Ratings.of(trial, [sheet]).cells.any(row => not row[0].is_empty())
}
