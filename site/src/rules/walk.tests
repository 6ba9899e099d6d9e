import json
import ./helpers { day }

fn new_walk() -> Walk { Walk("walk", "trial", day("2026-05-04"), "Ada") }

test "a skipped plot has a mark and no score, and one that wasn't reached has neither" {
  var walk = new_walk()
  walk.enter(101, :scored(7))
  walk.enter(102, :skipped)
  expect [101, 102, 103].map(plot => walk.score(plot)) == [some(7), none, none]
  expect walk.mark(102) == some(:skipped) and walk.mark(103) is none
  expect (walk.scored_count(), walk.skipped_count()) == (1, 1)
}

test "a correction counts, and the original is kept" {
  var walk = new_walk()
  for mark in [Mark.scored(7), :scored(4), :scored(4)] { walk.enter(101, mark) }
  expect walk.score(101) == 4
  expect walk.history(101) == [:scored(7), :scored(4)]
}

test "a walk whose only score was taken back isn't blank" {
  var walk = new_walk()
  walk.enter(101, :skipped)
  expect walk.is_blank()
  walk.enter(102, :scored(3))
  walk.enter(102, :skipped)
  expect walk.scored_count() == 0 and not walk.is_blank()
}

test "a walk reads back as it was saved" (walk: Walk) {
  expect json.try_decode<Walk>(json.encode(walk)) == walk
}

test "a saved score of zero isn't read" {
  var walk = new_walk()
  walk.enter(101, :scored(7))
  expect json.try_decode<Walk>(json.encode(walk).replace(`"scored":7`, `"scored":0`)) is none
}
