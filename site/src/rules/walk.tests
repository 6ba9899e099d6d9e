import json
import ./helpers { day, walk_with }
import ./sheet { Sheet }

fn new_walk() -> Walk {
  Walk("walk", "trial", ["quality", "color"], day("2026-05-04"), "Ada")
}

fn score(walk: Walk, plot: Int) -> Score? { (try Sheet.of(walk, "quality")).score(plot) }

test "a skipped plot has a mark and no score, and one that wasn't reached has neither" {
  var walk = new_walk()
  walk.enter("quality", 101, :scored(7))
  walk.enter("quality", 102, :skipped)
  expect [101, 102, 103].map(plot => score(walk, plot)) == [some(7), none, none]
  expect walk.mark("quality", 102) == some(:skipped) and walk.mark("quality", 103) is none
  expect (walk.scored_count(), walk.skipped_count()) == (1, 1)
}

test "a correction counts, and the original is kept" {
  var walk = new_walk()
  for mark in [Mark.scored(7), :scored(4), :scored(4)] { walk.enter("quality", 101, mark) }
  expect score(walk, 101) == 4
  expect walk.history("quality", 101) == [:scored(7), :scored(4)]
}

test "a walk whose only score was taken back isn't blank" {
  var walk = new_walk()
  walk.enter("quality", 101, :skipped)
  expect walk.is_blank()
  walk.enter("quality", 102, :scored(3))
  walk.enter("quality", 102, :skipped)
  expect walk.scored_count() == 0 and not walk.is_blank()
}

test "a walk reads back as it was saved" (walk: Walk) {
  expect json.try_decode<Walk>(json.encode(walk)) == walk
}

test "a saved score of zero isn't read" {
  var walk = new_walk()
  walk.enter("quality", 101, :scored(7))
  expect json.try_decode<Walk>(json.encode(walk).replace(`"scored":7`, `"scored":0`)) is none
}

test "each trait of a plot has its own marks, and a walk gains no trait" {
  var walk = new_walk()
  walk.enter("color", 101, :scored(5))
  expect score(walk, 101) is none and not walk.is_blank()
  walk.enter("quality", 101, :scored(7))
  walk.enter("color", 101, :skipped)
  walk.enter("disease", 101, :scored(2))
  expect walk.history("quality", 101) == [:scored(7)]
  expect walk.history("color", 101) == [:scored(5), :skipped]
  expect (walk.scored_count(), walk.skipped_count()) == (1, 1) and not walk.has("disease")
}

test "a walk that was saved before there were traits is Quality, and keeps all that it had" {
  saved = `{"id":"walk","trial_id":"trial","date":"2026-05-04","rater":"Ada","note":"Dew",`
    + `"is_set_aside":true,"marks":[[103,[{"scored":7},{"scored":4}]],[102,["skipped"]]]}`
  var walk = Walk("walk", "trial", ["quality"], day("2026-05-04"), "Ada", "Dew")
  walk.enter("quality", 103, :scored(7))
  walk.enter("quality", 102, :skipped)
  walk.enter("quality", 103, :scored(4))
  walk.set_aside(true)
  expect json.try_decode<Walk>(saved) == walk and walk.latest_plot == 102
}

test "the page from before traits can't read a walk, and so can't save it without them" {
  expect json.try_decode<WalkV1>(json.encode(new_walk())) is none
}

test "a ticked trait has no marks, and an unticked one takes its skips with it" {
  var walk = walk_with("Quality: 8x., Color: xx.")
  walk.set_traits(["quality", "disease"])
  expect walk.marks == walk_with("Quality: 8x., Disease: ...").marks
  walk.set_traits(["quality", "color"])
  expect walk.marks == walk_with("Quality: 8x., Color: ...").marks
}

test "a trait that has had a score stays, even if that was taken back" {
  var walk = walk_with("Quality: 8.., Color: 3.., Disease: x..")
  walk.enter("color", 101, :skipped)
  walk.set_traits([])
  expect walk.marks.keys() == ["quality", "color"]
  expect walk.history("color", 101) == [:scored(3), :skipped]
}

test "a walk is never left with no trait, and isn't read with none" {
  var walk = walk_with("x..")
  walk.set_traits([])
  expect walk == walk_with("x..")
  saved = json.encode(walk_with("..."))
  expect json.try_decode<Walk>(saved) is not none
  expect json.try_decode<Walk>(saved.replace(`"quality":[]`, "")) is none
}

test "a walk is as if an unticked trait had never been ticked, down to where it resumes" (
  entries: List<(Bool, u8, Mark)>,
) {
  var walk = new_walk(), never_ticked = Walk("walk", "trial", ["quality"], day("2026-05-04"), "Ada")
  for (is_color, place, mark) in entries {
    plot = 101 + Int(place % 6)
    if is_color {
      walk.enter("color", plot, :skipped)
    } else {
      walk.enter("quality", plot, mark)
      never_ticked.enter("quality", plot, mark)
    }
  }

  walk.set_traits(["quality"])
  expect walk == never_ticked
}
