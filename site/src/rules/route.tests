import ./helpers { day }
import ./layout

fn numbers(route: Route, map: Str) -> List<Int> {
  route.through(layout.read_map(map)).map(plot => plot.number())
}

test "each route goes its own way round a gap" {
  map = "A,B,C\nB,-,A\nC,A,B"
  expect numbers(:serpentine, map) == [101, 102, 103, 203, 201, 301, 302, 303]
  expect numbers(:by_rows, map) == [101, 102, 103, 201, 203, 301, 302, 303]
  expect numbers(:by_columns, map) == [101, 201, 301, 302, 102, 103, 203, 303]
}

test "a path between two rows doesn't send the rater back to the start" {
  expect numbers(:serpentine, "A,B\n-,-\nB,A") == [101, 102, 302, 301]
}

test "a walk resumes where it stopped, and then goes back for what it missed" {
  route = Route.by_rows.through(layout.read_map("A,B,C,D"))
  var walk = Walk("walk", "trial", ["quality"], day("2026-05-04"), "Ada")
  expect resume_at(route, walk) == 0
  walk.enter("quality", 103, :skipped)
  expect resume_at(route, walk) == 3
  walk.enter("quality", 104, :scored(5))
  expect resume_at(route, walk) == 0
  for plot in [101, 102] { walk.enter("quality", plot, :scored(5)) }
  expect resume_at(route, walk) is none
}
