// A trial and its walks as one file, which can be opened here or on another device.
import codec
import json { Json }
import sha256
import ./traits { Trait, quality }
import ./trial { Trial }
import ./walk { Walk, keeps_marks }

pub data Backup { trial: Trial, walks: List<Walk> }
pub Backup is Json { is_saved = true }

// It's none unless every mark in it is for some trait, and for a plot of its own trial.
pub fn read_backup(text: Str) -> Backup? {
  backup = try json.try_decode<Backup>(text)
  numbers = Set.of(backup.trial.field.plots.map(plot => plot.number()))
  is_whole = backup.walks.all(
    walk => walk.trial_id == backup.trial.id
      and walk.marks.all(
        (trait, marks) => is_id(trait) and marks.all((plot, _) => numbers.has(plot))
      )
  )
  if is_whole { backup } else { none }
}

fn is_id(text: Str) -> Bool { not text.is_empty() and Trait.named(text).id == text }

// The id comes from the marks, so that opening a file twice makes only one spare.
pub fn spare_of(walk: Walk) -> Walk {
  claim keeps_marks(walk, result) and result.is_set_aside and result.trial_id == walk.trial_id

  // A walk for Quality alone gets the id that it did before there were traits.
  text = match walk.marks.get(quality.id) {
    some(marks) if walk.marks.size == 1 => json.encode(marks)
    else => json.encode(walk.marks)
  }

  digest = codec.hex(sha256.sha256(text))
  walk.as_spare("{walk.id}-{digest[..16]}", "Another device's differing copy. {walk.note}".trim())
}
