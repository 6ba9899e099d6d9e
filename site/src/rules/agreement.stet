// Compares each plot with the others of its grass. Only scores from the same walk are compared, so
// the rater and the day cancel out.
import time
import ./field { Plot }
import ./points { Points, from_parts, median, parts_per_point, tenths_in }
import ./sheet { Sheet }
import ./trial { Trial }
import ./walk { Score }

pub const min_comparisons = 3
pub const recent_walks = 5
pub const disagrees_from: Points = 1.5
pub const stray_from: Points = 3.0

// `gap` is how far a plot's score was above the others of its grass, in parts of a point.
pub data Comparison { walk_id: Text, date: time.Date, rater: Text, score: Score, gap: Int }

// Each case's figure is a median gap.
pub type Finding = too_few_walks | agrees(Points) | disagrees(Points) | disagrees_lately(Points)

pub fn Finding.gap(self) -> Points? {
  match self {
    :too_few_walks => none
    :agrees(gap) | :disagrees(gap) | :disagrees_lately(gap) => gap
  }
}

pub fn Finding.is_odd(self) -> Bool { self is :disagrees(_) | :disagrees_lately(_) }

pub data Report { plot: Plot, comparisons: List<Comparison>, finding: Finding }

// The walks have to be in the order of their dates.
pub fn reports(trial: Trial, sheets: [Sheet]) -> List<Report> {
  trial.field.plots.map(plot => {
    others = trial.counted_plots(plot.grass).filter(other => other != plot)
    comparisons = sheets.filter_map(sheet => compare(sheet, plot, others))
    Report { plot, comparisons, finding: judge(comparisons.map(it => it.gap)) }
  })
}

fn compare(sheet: Sheet, plot: Plot, others: [Plot]) -> Comparison? {
  // A plot that was skipped is never compared, and so can't be blamed.
  claim if result is some(found) {
    sheet.score(plot.number()) == found.score and not sheet.is_set_aside
  }

  if sheet.is_set_aside { return none }
  score = try sheet.score(plot.number())
  gap = try gap_from(score, others.filter_map(other => sheet.score(other.number())))
  Comparison { walk_id: sheet.id, date: sheet.date, rater: sheet.rater, score, gap }
}

// Among three or more, the plot itself counts toward the median. Otherwise one bad plot would pull
// the yardstick halfway to it, and make the good ones look odd as well.
fn gap_from(score: Score, others: [Score]) -> Int? {
  if others.is_empty() { return none }
  var yardstick = others.map(other => other * parts_per_point)
  if others.size > 1 { yardstick.push(score * parts_per_point) }
  score * parts_per_point - (try median(yardstick))
}

fn judge(gaps: [Int]) -> Finding {
  claim (result is :too_few_walks) == (gaps.size < 3)

  if gaps.size < min_comparisons { return :too_few_walks }
  (usual, lately) = (typical(gaps), typical(gaps.last_items(recent_walks)))
  if is_beyond(usual, disagrees_from) { return :disagrees(usual) }
  if is_beyond(lately, disagrees_from) { :disagrees_lately(lately) } else { :agrees(usual) }
}

fn typical(gaps: [Int]) -> Points { from_parts(median(gaps) else panic("there are gaps")) }

fn is_beyond(gap: Points, limit: Points) -> Bool { gap >= limit or gap <= -limit }

// The plots that disagree, with the widest gap first.
pub fn odd_ones(all: [Report]) -> List<Report> {
  all.filter(it => it.finding.is_odd()).sorted_by(it => -(it.finding.gap() else 0).units.abs())
}

// It goes by a plot's own report, so nothing that's found of another plot can hide a score.
spec fn needs_checking(one: Comparison, report: Report, trial: Trial) -> Bool {
  gap = tenths_in(one.gap)
  not trial.plots_set_aside.has(report.plot.number()) and gap.abs() >= 30 and match report.finding {
    :disagrees(shown) | :disagrees_lately(shown) => (gap - shown.units).abs() >= 30
    :agrees(_) | :too_few_walks => true
  }
}

// Single scores that are far out, as a slip of the thumb would be.
pub fn strays(trial: Trial, all: [Report]) -> List<(Plot, Comparison)> {
  // No score that needs checking is missed, and no other is listed.
  claim every report in all {
    every one in report.comparisons {
      if needs_checking(one, report, trial) { result.has((report.plot, one)) }
    }
  }

  claim every stray in result {
    any report in all {
      report.plot == stray.0
        and report.comparisons.has(stray.1)
        and needs_checking(stray.1, report, trial)
    }
  }

  all
    .filter(it => not trial.plots_set_aside.has(it.plot.number()))
    .flat_map(
      report => report.comparisons
        .filter(it => is_stray(from_parts(it.gap), report.finding))
        .map(it => (report.plot, it))
    )
}

// A plot that disagrees explains those of its own scores that are near the gap that it shows.
fn is_stray(gap: Points, finding: Finding) -> Bool {
  is_beyond(gap, stray_from) and match finding {
    :disagrees(usual) | :disagrees_lately(usual) => is_beyond(gap - usual, stray_from)
    else => true
  }
}
