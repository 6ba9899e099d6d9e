import ./helpers { day }
import ./traits { quality }

const offered: List<Trait> = [quality, Trait.named("Color"), Trait.named("Disease")]

fn untidy() -> Details {
  Details { rater: "ADA", date: day("2025-04-01"), note: " Wet ", traits: ["quality", "color"] }
}

test "a form that's left alone changes nothing, even what it would have tidied" {
  expect WalkDraft.of(untidy()).changes(untidy(), offered, ["Ada"]) == Changes {}
}

test "what's typed is tidied, and the rest follows the walk" {
  var draft = WalkDraft.of(untidy())
  draft.rater = " bo "
  draft.tick("disease", true, untidy())
  theirs = Details { ..untidy(), date: day("2025-05-05"), note: "Mown", traits: ["color"] }
  expect theirs.after(draft.changes(theirs, offered, ["Ada", "Bo"]))
    == Details { ..theirs, rater: "Bo", traits: ["color", "disease"] }
}

test "a box is no change once it's clicked back, has had a score, or is no longer there" {
  var draft = WalkDraft.of(untidy())
  for trait in ["quality", "color"] { draft.tick(trait, false, untidy()) }
  expect draft.changes(untidy(), offered, []) == Changes { unticked: ["quality", "color"] }
  expect draft.changes(Details { ..untidy(), scored: ["color"] }, offered, []).unticked
    == ["quality"]
  expect draft.changes(untidy(), [quality], []) == Changes {}
  draft.tick("quality", true, untidy())
  expect draft.changes(untidy(), offered, []) == Changes { unticked: ["color"] }
}
