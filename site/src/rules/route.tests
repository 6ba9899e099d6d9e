import ./helpers { day }
import ./layout
import ./traits { quality }

fn numbers(route: Route, map: Str) -> List<Int> {
  route.through(layout.read_map(map)).map(plot => plot.number())
}

test "each route goes its own way round a gap" {
  map = "A,B,C\nB,-,A\nC,A,B"
  expect numbers(:serpentine, map) == [101, 102, 103, 203, 201, 301, 302, 303]
  expect numbers(:by_rows, map) == [101, 102, 103, 201, 203, 301, 302, 303]
  expect numbers(:by_columns, map) == [101, 201, 301, 302, 102, 103, 203, 303]
}

test "a path between two rows doesn't send the rater back to the start" {
  expect numbers(:serpentine, "A,B\n-,-\nB,A") == [101, 102, 302, 301]
}

test "a walk resumes where it stopped, and then goes back for what it missed" {
  route = steps_along(Route.by_rows.through(layout.read_map("A,B,C,D")), [quality])
  var walk = Walk("walk", "trial", ["quality"], day("2026-05-04"), "Ada")
  expect resume_at(route, walk) == 0
  walk.enter("quality", 103, :skipped)
  expect resume_at(route, walk) == 3
  walk.enter("quality", 104, :scored(5))
  expect resume_at(route, walk) == 0
  for plot in [101, 102] { walk.enter("quality", plot, :scored(5)) }
  expect resume_at(route, walk) is none
}

test "a half-done plot is finished first, whichever of its traits is missing" {
  plots = Route.by_rows.through(layout.read_map("A,B,C"))
  steps = steps_along(plots, [quality, Trait.named("Color")])
  var walk = Walk("walk", "trial", ["quality", "color"], day("2026-05-04"), "Ada")
  walk.enter("quality", 103, :scored(5))
  expect resume_at(steps, walk) == 5 and step_for(steps, walk, 103) == 5
  walk.enter("color", 102, :scored(5))
  walk.enter("quality", 103, :scored(6))
  expect resume_at(steps, walk) == 2
  walk.skip_rest(102)
  expect resume_at(steps, walk) == 5 and step_for(steps, walk, 102) == 2
  walk.skip_rest(103)
  expect resume_at(steps, walk) == 0 and step_for(steps, walk, 104) is none
}
