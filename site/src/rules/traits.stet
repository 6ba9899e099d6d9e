// The things that a plot is scored for, each from 1 to 9, where 9 is best.
import unicode

// Traits are matched by name, ignoring case, so the id is the name's key.
pub data Trait { key id: Text, name: Text }

pub const quality = Trait { id: "quality", name: "Quality" }

pub fn Trait.named(name: Str) -> Trait { Trait { id: unicode.name_key(name), name } }

expect Trait.named("Quality") == quality
