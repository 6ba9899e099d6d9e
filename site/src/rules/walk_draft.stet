// What's in a walk's form, and which of it is a change. Another tab may change the walk while the
// form is open, so a save only carries what was changed here.
import time
import unicode
import ./raters { is_same_name }
import ./traits { Trait }
import ./walk { Walk }

// All that the form shows of a walk. Traits go by their ids, and `scored` has those that have had a
// score, and so can't be unticked.
pub data Details {
  rater: Text = "",
  date: time.Date,
  note: Text = "",
  traits: List<Text>,
  scored: List<Text> = [],
}

pub fn Details.of(walk: Walk) -> Details {
  claim (result.rater, result.date, result.note) == (walk.rater, walk.date, walk.note)

  traits = walk.marks.keys()
  scored = traits.filter(trait => walk.was_scored_in(trait))
  Details { rater: walk.rater, date: walk.date, note: walk.note, traits, scored }
}

// A field is none if it wasn't changed, and a trait is in neither list if its box wasn't.
pub data Changes {
  rater: Text? = none,
  date: time.Date? = none,
  note: Text? = none,
  ticked: List<Text> = [],
  unticked: List<Text> = [],
}

pub fn Details.after(self, changes: Changes) -> Details {
  claim result.rater == (changes.rater else @rater)
    and result.date == (changes.date else @date)
    and result.note == (changes.note else @note)
  claim every trait: Text {
    result.traits.has(trait)
      == (changes.ticked.has(trait) or (@traits.has(trait) and not changes.unticked.has(trait)))
  }

  kept = @traits.filter(trait => not changes.unticked.has(trait))
  Details {
    rater: changes.rater else @rater,
    date: changes.date else @date,
    note: changes.note else @note,
    traits: kept + changes.ticked.filter(trait => not kept.has(trait)),
    scored: @scored,
  }
}

pub type WalkDraft {
  pub rater: Text,
  pub date: time.Date?,
  pub note: Text,
  opened: Details,
  // The boxes that haven't been clicked follow the walk. So do those that have been clicked back.
  clicked: Map<Text, Bool> = Map(),
}

pub fn WalkDraft.of(opened: Details) -> WalkDraft {
  WalkDraft { rater: opened.rater, date: opened.date, note: opened.note, opened }
}

// Here and below, `current` is the walk as it is by now.
pub fn WalkDraft.tick(edit self, trait: Str, is_ticked: Bool, current: Details) {
  @clicked[trait] = is_ticked
  if is_ticked == current.traits.has(trait) { _ = @clicked.swap_remove(trait) }
}

pub fn WalkDraft.changes(
  self,
  current: Details,
  offered: [Trait],
  known_raters: [Text],
) -> Changes {
  // A field that's as it was when the form was opened is no change. Any other is, once it's been
  // tidied, unless that puts it back.
  spec rater = usual_spelling(@rater, known_raters)
  spec note = unicode.trim(@note)
  claim result.date == if @date == some(@opened.date) { none } else { @date }
  claim if @rater == @opened.rater or rater == @opened.rater {
    result.rater is none
  } else {
    result.rater == some(rater)
  }

  claim if @note == @opened.note or note == @opened.note {
    result.note is none
  } else {
    result.note is some(it) and it == note
  }

  // With only one trait on offer, the form has no boxes.
  boxes = offered.map(it => it.id).filter(id => offered.size > 1 and not current.scored.has(id))
  Changes {
    rater: change_in(@opened.rater, @rater, usual_spelling(@rater, known_raters)),
    date: if @date == @opened.date { none } else { @date },
    note: change_in(@opened.note, @note, unicode.trim(@note)),
    ticked: boxes.filter(id => @clicked.get(id) == true),
    unticked: boxes.filter(id => @clicked.get(id) == false),
  }
}

// A backup can bring untidy text, which stays as it is unless someone types over it.
fn change_in(opened: Str, typed: Str, tidied: Str) -> Text? {
  if typed == opened or tidied == opened { none } else { tidied }
}

fn usual_spelling(typed: Str, known_raters: [Text]) -> Text {
  name = unicode.trim(typed)
  known_raters.first_where(known => is_same_name(known, name)) else name
}
