// The trial and the trait that this tab shows.
import ./book
import ./rules/sample
import ./rules/traits { Trait, quality }
import ./rules/trial { Trial }
import ./rules/walk { Walk }
import ./shelf

// These are only read as the page opens, so that two tabs can show different trials and traits.
var open_id = shelf.read_open_id() else sample.id
var chosen_trait = shelf.read_shown_trait() else quality.id

pub live trial: Trial? = book.trial(@open_id) else book.trials.first()
pub live walks: List<Walk> = if @trial is some(shown) { book.walks_of(shown.id) } else { [] }
pub live traits: List<Trait> = @trial?.traits(@walks) else []
pub live trait: Trait = @traits.first_where(it => it.id == @chosen_trait) else quality

pub fn open_trial(id: Str) {
  @open_id = id
  shelf.write_open_id(id)
}

pub fn choose_trait(id: Str) {
  @chosen_trait = id
  shelf.write_shown_trait(id)
}
