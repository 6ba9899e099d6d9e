// The order in which a rater walks the plots.
import json { Json }
import ./field { Field, Plot }
import ./traits { quality }
import ./walk { Walk }

pub table Route | label: Str {
  serpentine    | "Along each row, turning at the end"
  by_rows       | "Along each row, always from the left"
  by_columns    | "Down and up the columns"
}

pub Route is Json

pub fn Route.through(self, field: Field) -> List<Plot> {
  // The route visits every plot, and visits it once.
  claim is_permutation(result, field.plots)

  rows = lanes(field.plots.map(plot => Int(plot.row)))
  columns = lanes(field.plots.map(plot => Int(plot.column)))
  field.plots.sorted_by(plot => match self {
    :serpentine => zigzag(rows, plot.row, plot.column)
    :by_rows => (Int(plot.row), Int(plot.column))
    :by_columns => zigzag(columns, plot.column, plot.row)
  })
}

// The rows or the columns that have plots. An empty one, such as a path, doesn't turn the rater.
fn lanes(positions: [Int]) -> List<Int> {
  positions.sorted().chunks_by(at => at).map(run => run[0])
}

fn zigzag(all_lanes: [Int], lane: Int, along: Int) -> (Int, Int) {
  is_outward = all_lanes.count(other => other < lane) % 2 == 0
  (lane, if is_outward { along } else { -along })
}

// The first step of the route, at or after `from`, whose plot has no mark.
pub fn next_unmarked(route: [Plot], walk: Walk, from: Size) -> Size? {
  // The page never moves on to a plot that has a mark, and never past one that has none.
  claim if result is some(step) {
    from <= step < route.size and walk.mark(quality.id, route[step].number()) is none
  }

  claim every step in from..(result else route.size) {
    walk.mark(quality.id, route[step].number()) is not none
  }

  for step in from..route.size {
    if walk.mark(quality.id, route[step].number()) is none { return step }
  }

  none
}

// Where to pick a walk up: after the plot that was reached last, or else at one that was missed.
pub fn resume_at(route: [Plot], walk: Walk) -> Size? {
  from = route.find_where(plot => some(plot.number()) == walk.latest_plot) else 0
  next_unmarked(route, walk, from) else next_unmarked(route, walk, 0)
}
