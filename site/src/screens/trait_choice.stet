// The results show one trait at a time. A trial with only Quality has none to choose or to name.
import ../book

pub view TraitChoice() {
  if book.traits.size > 1 {
    <div class="segmented" role="group" aria-label="Trait to show">
      for trait in book.traits {
        <button aria-pressed={trait == book.shown_trait} on.click={book.show_trait(trait.id)}>
          {trait.name}
        </button>
      }
    </div>
  }
}

// It follows a screen's name.
pub view ShownTrait() {
  if book.traits.size > 1 { " · {book.shown_trait.name}" }
}
