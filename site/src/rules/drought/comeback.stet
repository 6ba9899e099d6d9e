// Whether a grass got back to where it was before a drought, and by which day.
import time
import ../points { Points }
import ../trial { Drought }
import ../walk { least_alive }
import ./readings { Reading, is_last, last_of, lowest_score }

// A grass is back once it's this close to where it was before.
pub const close_enough: Points = 0.5

// A grass that came back fell again if it ends this far below its Before, or further, or ends at
// the lowest score or under it.
pub const relapse: Points = 2.0

// Days are counted from the end of the drought. A grass was dead before if its Before is under 2.0.
pub type Comeback = by_day(Int) | not_by_day(Int) | fell_again(Int) | dead_before | unknown

// Just one comeback fits a grass's readings. As in all the claims, the numbers are written out,
// so that a slip in a constant can't change this too.
pub spec fn fits(
  comeback: Comeback,
  before: Points?,
  readings: [Reading],
  drought: Drought,
  are_leans_known: Bool,
) -> Bool {
  opaque

  start = before else return comeback is :unknown
  if start < 2.0 { return comeback is :dead_before }
  if not are_leans_known or readings.all(it => day_of(it, drought) <= 0) {
    return comeback is :unknown
  }

  came_back = readings.any(it => is_back(it, start, drought))
  ended_low = readings.any(
    it => is_last(it, readings) and (it.score.units <= start.units - 20 or it.score <= 1.0)
  )
  match comeback {
    :by_day(day) => not ended_low
      and readings.any(it => is_back(it, start, drought) and day_of(it, drought) == day)
      and not readings.any(it => is_back(it, start, drought) and day_of(it, drought) < day)
    :fell_again(day) => came_back and ended_low and ends_on(day, readings, drought)
    :not_by_day(day) => not came_back and ends_on(day, readings, drought)
    :dead_before | :unknown => false
  }
}

spec fn day_of(reading: Reading, drought: Drought) -> Int {
  time.days_between(drought.last_day, reading.date)
}

// A figure's units are tenths of a point, so 5 is 0.5, and the 20 in `fits` is 2.0.
spec fn is_back(reading: Reading, before: Points, drought: Drought) -> Bool {
  day_of(reading, drought) > 0 and reading.score.units >= before.units - 5
}

spec fn ends_on(day: Int, readings: [Reading], drought: Drought) -> Bool {
  readings.any(it => is_last(it, readings) and day_of(it, drought) == day)
}

pub fn comeback_of(
  before: Points?,
  readings: [Reading],
  drought: Drought,
  are_leans_known: Bool,
) -> Comeback {
  claim fits(result, before, readings, drought, are_leans_known)

  start = before else return :unknown
  if start < least_alive { return :dead_before }

  // One generous walk would pass for a comeback.
  if not are_leans_known { return :unknown }

  last = last_of(readings) else return :unknown
  last_day = time.days_between(drought.last_day, last.date)
  if last_day <= 0 { return :unknown }

  back = readings
      .filter(it => it.date > drought.last_day and it.score >= start - close_enough)
      .min_by(it => it.date)
    else return :not_by_day(last_day)
  if last.score <= start - relapse or last.score <= lowest_score { return :fell_again(last_day) }
  :by_day(time.days_between(drought.last_day, back.date))
}
