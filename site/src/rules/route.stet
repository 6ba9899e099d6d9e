// The order in which a rater walks the plots.
import json { Json }
import ./field { Field, Plot }
import ./traits { Trait }
import ./walk { Mark, Walk }

pub table Route | label: Str {
  serpentine    | "Along each row, turning at the end"
  by_rows       | "Along each row, always from the left"
  by_columns    | "Down and up the columns"
}

pub Route is Json

pub fn Route.through(self, field: Field) -> List<Plot> {
  // The route visits every plot, and visits it once.
  claim is_permutation(result, field.plots)

  rows = lanes(field.plots.map(plot => Int(plot.row)))
  columns = lanes(field.plots.map(plot => Int(plot.column)))
  field.plots.sorted_by(plot => match self {
    :serpentine => zigzag(rows, plot.row, plot.column)
    :by_rows => (Int(plot.row), Int(plot.column))
    :by_columns => zigzag(columns, plot.column, plot.row)
  })
}

// The rows or the columns that have plots. An empty one, such as a path, doesn't turn the rater.
fn lanes(positions: [Int]) -> List<Int> {
  positions.sorted().chunks_by(at => at).map(run => run[0])
}

fn zigzag(all_lanes: [Int], lane: Int, along: Int) -> (Int, Int) {
  is_outward = all_lanes.count(other => other < lane) % 2 == 0
  (lane, if is_outward { along } else { -along })
}

// One thing that the page asks for.
pub data Step { plot: Plot, trait: Trait }

pub fn Step.mark(self, walk: Walk) -> Mark? { walk.mark(@trait.id, @plot.number()) }

// At each plot the page asks for each trait, and then moves on.
pub fn steps_along(route: [Plot], traits: [Trait]) -> List<Step> {
  claim result.size == route.size * traits.size
  claim every plot in route {
    every trait in traits { result.has(Step { plot, trait }) }
  }

  route.flat_map(plot => traits.map(trait => Step { plot, trait }))
}

// The first step, at or after `from`, that has no mark.
pub fn next_unmarked(steps: [Step], walk: Walk, from: Size) -> Size? {
  // The page never moves on to a plot's trait that has a mark, and never past one that has none.
  claim if result is some(at) {
    from <= at < steps.size and walk.mark(steps[at].trait.id, steps[at].plot.number()) is none
  }

  claim every at in from..(result else steps.size) {
    walk.mark(steps[at].trait.id, steps[at].plot.number()) is not none
  }

  for at in from..steps.size {
    if steps[at].mark(walk) is none { return at }
  }

  none
}

// Where to pick a walk up: at the plot that was reached last if that's half done, or else after it,
// or else at one that was missed.
pub fn resume_at(steps: [Step], walk: Walk) -> Size? {
  from = steps.find_where(step => some(step.plot.number()) == walk.latest_plot) else 0
  next_unmarked(steps, walk, from) else next_unmarked(steps, walk, 0)
}

// Where a step is among `steps`. If its trait has come off the walk, the rater carries on from its
// plot.
pub fn place_of(step: Step, steps: [Step], walk: Walk) -> Size? {
  // While the walk has that trait, the rater stays at the same trait of the same plot.
  claim if steps.any(it => it.plot == step.plot and it.trait.id == step.trait.id) {
    result is some(at) and steps[at].plot == step.plot and steps[at].trait.id == step.trait.id
  } else if result is some(at) {
    // Otherwise their next tap corrects nothing.
    walk.mark(steps[at].trait.id, steps[at].plot.number()) is none
  }

  steps.find_where(it => it.plot == step.plot and it.trait.id == step.trait.id)
    else next_unmarked(steps, walk, try steps.find_where(it => it.plot == step.plot))
}

// Where to go when a plot is picked: to its first trait that has no mark, or else to its first.
pub fn step_for(steps: [Step], walk: Walk, plot: Int) -> Size? {
  steps.find_where(step => step.plot.number() == plot and step.mark(walk) is none)
    else steps.find_where(step => step.plot.number() == plot)
}
