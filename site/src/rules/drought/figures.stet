// A grass's Before, In drought or After, which is its typical score on that period's walks.
import ../points { Points }
import ../polish { gaps }
import ../raters { Rater, lean_of }
import ../ratings { Ratings }
import ../sheet { Sheet }
import ../standings { Standings, exact_tenths, lead_plus_level }
import ../trial { Trial }
import ../walk { Score }
import ./readings { Reading, has_only_ones, lowest_score, readings_of }

// A period's figure is for its typical walk, which may have skipped the grass. So it's only given
// if it's no further than this outside the grass's own readings.
pub const leeway: Points = 0.5

// Whether a figure is no more than 0.5 above the highest reading, or below the lowest. It's in
// tenths of a point.
spec fn is_borne_out(tenths: Int, readings: [Reading]) -> Bool {
  (any reading in readings { tenths <= reading.score.units + 5 })
    and any reading in readings { tenths >= reading.score.units - 5 }
}

pub fn typical_scores(trial: Trial, sheets: [Sheet], leans: [Rater]) -> List<Points?> {
  spec own = Standings.of(Ratings.of(trial, sheets))
  claim result.size == trial.field.grasses.size

  // A grass has a figure for a period just when that period's walks rank it, and either it got
  // nothing but 1s, or its own readings bear the figure out. Nothing but 1s is 10 tenths at most,
  // whoever gave them.
  claim every grass, row in Ratings.of(trial, sheets).means().rows {
    spec tenths = exact_tenths(gaps(row, own.levels), without_leans(own.levels, sheets, leans))
    if own.grasses[grass].verdict is not :ranked(_) {
      result[grass] is none
    } else if sheets.all(it => has_only_ones(trial, it, grass)) {
      result[grass] is some(score) and score.units == min(tenths, 10)
    } else if is_borne_out(tenths, readings_of(row, sheets, leans)) {
      result[grass] is some(score) and score.units == tenths
    } else {
      result[grass] is none
    }
  }

  ratings = Ratings.of(trial, sheets)
  (found, means) = (Standings.of(ratings), ratings.means())
  levels = without_leans(found.levels, sheets, leans)
  List.filled_by(found.grasses.size, grass => {
    if not found.grasses[grass].is_ranked() { return none }
    typical = try lead_plus_level(polish.differences(means.rows[grass], found.levels), levels)
    if are_all_ones(ratings.cells[grass]) { return min(typical, lowest_score) }
    if is_near(typical, readings_of(means.rows[grass], sheets, leans)) { typical } else { none }
  })
}

fn are_all_ones(row: [List<Score>]) -> Bool {
  claim result == every scores in row { scores.all(score => score == 1) }

  row.all(scores => scores.all(score => score == 1))
}

fn is_near(figure: Points, readings: [Reading]) -> Bool {
  claim result == is_borne_out(figure.units, readings)

  readings.any(it => figure <= it.score + leeway)
    and readings.any(it => figure >= it.score - leeway)
}

// The levels that are known, each less its rater's lean.
fn without_leans(levels: [Int?], sheets: [Sheet], leans: [Rater]) -> List<Int> {
  proved require levels.size == sheets.size
  claim result.is_empty() == levels.all(it => it is none)

  polish.present(
    List.filled_by(sheets.size, at => (try levels[at]) - (lean_of(leans, sheets[at].rater) else 0))
  )
}
