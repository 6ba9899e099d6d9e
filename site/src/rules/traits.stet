// The things that a plot is scored for, each from 1 to 9, where 9 is best.
import json { Json }
import unicode

// Traits are matched by name, ignoring case, so the id is the name's key.
pub data Trait { key id: Text, name: Text }

pub const quality = Trait { id: "quality", name: "Quality" }

pub fn Trait.named(name: Str) -> Trait { Trait { id: unicode.name_key(name), name } }

expect Trait.named("Quality") == quality

// The names of the traits that a trial has after Quality, in the order they were added.
pub type AddedTraits { pub readonly names: List<Text> = [] }
  // None is blank or is Quality, and no two are the same, ignoring case.
  claim every name in @names {
    not unicode.name_key(name).is_empty() and unicode.name_key(name) != "quality"
  }
  // allow(slow-guard): each trait is a tap at every plot, so a trial has only a handful.
  claim every later in 0..@names.size {
    every earlier in 0..later {
      unicode.name_key(@names[earlier]) != unicode.name_key(@names[later])
    }
  }

pub AddedTraits is Json

pub const none_added = AddedTraits {}

pub type Refusal = blank | already_here(name: Text)

pub fn Refusal.message(self) -> Text {
  match self {
    :blank => "A trait needs a name."
    :already_here(name) => "{name} is already here."
  }
}

// Returns why not, if it isn't added.
pub fn AddedTraits.add(edit self, typed: Str) -> Refusal? {
  spec name = unicode.trim(typed)
  spec key = unicode.name_key(name)
  claim (result is none)
    == (not key.is_empty()
      and key != "quality"
      and (old self).names.all(it => unicode.name_key(it) != key))
  claim if result is none { @names == (old self).names + [name] } else { self == old self }

  new = Trait.named(unicode.trim(typed))
  if new.id.is_empty() { return :blank }
  if new.id == quality.id { return :already_here(quality.name) }
  if @names.first_where(it => unicode.name_key(it) == new.id) is some(known) {
    return :already_here(known)
  }

  @names.push(new.name)
  none
}

pub fn AddedTraits.remove(edit self, id: Str) {
  claim @names == (old self).names.filter(it => unicode.name_key(it) != id)

  @names.retain(it => unicode.name_key(it) != id)
}
