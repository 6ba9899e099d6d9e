// The scores that count, gathered by grass and by walk. The standings are all made from these.
import ./grid { Grid }
import ./points { parts_per_point }
import ./sheet { Sheet }
import ./trial { Trial }
import ./walk { Score }

// `cells[grass][walk]` has a score for each plot that got one, and so may be empty.
pub type Ratings { pub readonly cells: List<List<List<Score>>>, pub readonly walk_count: Size }
  claim every row in @cells { row.size == @walk_count }

pub fn Ratings.of(trial: Trial, sheets: [Sheet]) -> Ratings {
  claim result.cells.size == trial.field.grasses.size and result.walk_count == sheets.size
  claim every grass in 0..result.cells.size {
    every at, sheet in sheets { result.cells[grass][at] == as_entered(trial, sheet, grass) }
  }

  cells = List.filled_by(trial.field.grasses.size, grass => row_for(trial, sheets, grass))
  Ratings { cells, walk_count: sheets.size }
}

// What the rater last entered for each of a grass's plots, wherever that was a score.
pub spec fn as_entered(trial: Trial, sheet: Sheet, grass: Int) -> [Score] {
  if sheet.is_set_aside { return [] }
  trial.field.plots
    .filter(plot => plot.grass == grass and not trial.plots_set_aside.has(plot.number()))
    .filter_map(plot => match sheet.history(plot.number()).last() {
      some(:scored(score)) => some(score)
      else => none
    })
}

fn row_for(trial: Trial, sheets: [Sheet], grass: Int) -> List<List<Score>> {
  claim result.size == sheets.size
  claim every at, sheet in sheets { result[at] == as_entered(trial, sheet, grass) }

  plots = trial.counted_plots(grass)
  sheets.map(sheet => if sheet.is_set_aside {
    []
  } else {
    plots.filter_map(plot => sheet.score(plot.number()))
  })
}

// The mean of a grass's plots on each walk, in parts of a point.
pub fn Ratings.means(self) -> Grid {
  claim has_same_holes(self, result)

  // The 12,000 is `parts_per_point`, written out so that a slip in that can't change this too.
  claim every grass, row in @cells {
    every walk, scores in row {
      if result.rows[grass][walk] is some(parts) {
        parts == scores.sum(it => Int(it)) * 12_000 / scores.size
      }
    }
  }

  Grid.of(@cells.size, @walk_count, (grass, walk) => mean(@cells[grass][walk]))
}

// No cell is filled in for a grass that the walk didn't score, and none is left out for one it did.
pub spec fn has_same_holes(ratings: Ratings, grid: Grid) -> Bool {
  grid.height() == ratings.cells.size
    and grid.width == ratings.walk_count
    and every grass in 0..ratings.cells.size {
      every walk in 0..ratings.walk_count {
        (grid.rows[grass][walk] is none) == ratings.cells[grass][walk].is_empty()
      }
    }
}

fn mean(scores: [Score]) -> Int? {
  claim (result is none) == scores.is_empty()

  // Nothing can drag a mean off the scale, as a zero would.
  claim if result is some(parts) { parts_per_point <= parts <= 9 * parts_per_point }

  if scores.is_empty() { return none }
  scores.sum(score => Int(score)) * parts_per_point / scores.size
}
