// The horizontal axis of a chart over time.
import locale
import time
import ../rules/trial { Drought }
import ./line_chart { Band, Tick }
import ./scale { percent }

const max_ticks = 5

pub data Timeline { first: time.Date, last: time.Date }

pub fn Timeline.over(dates: [time.Date]) -> Timeline? {
  Timeline { first: try dates.min(), last: try dates.max() }
}

fn Timeline.days(self) -> Int { time.days_between(@first, @last) }

pub fn Timeline.x(self, date: time.Date) -> F64 {
  percent(time.days_between(@first, date), 0, @days())
}

// A long span is marked by months, and a short one by days.
pub fn Timeline.ticks(self) -> List<Tick> {
  months = @first.months_until(@last)
  if months < 5 {
    step = @days() / max_ticks + 1
    dates =
      List.filled_by(@days() / step + 1, at => @first.plus_days(at * step)).filter_map(it => it)
    return dates.map(date => Tick { x: @x(date), label: locale.date(date, :month_and_day) })
  }

  List
    .filled_by(max_ticks, at => @first.with_day(1).plus_months(1 + at * (months / max_ticks + 1)))
    .filter_map(it => it)
    .filter(date => date <= @last)
    .map(date => Tick {
      x: @x(date),
      label: "{locale.month_name(date.month, short: true)} {date.year}",
    })
}

pub fn Timeline.bands(self, droughts: [Drought]) -> List<Band> {
  droughts
    .filter(it => it.last_day >= @first and it.first_day <= @last)
    .map(it => Band { from: @x(max(it.first_day, @first)), to: @x(min(it.last_day, @last)) })
}
