// The results show one trait at a time. A trial with only Quality has none to choose or to name.
import ../showing

pub view TraitChoice() {
  if showing.traits.size > 1 {
    <div class="segmented" role="group" aria-label="Trait to show">
      for trait in showing.traits {
        <button aria-pressed={trait == showing.trait} on.click={showing.choose_trait(trait.id)}>
          {trait.name}
        </button>
      }
    </div>
  }
}

// It follows a screen's name.
pub view ShownTrait() {
  if showing.traits.size > 1 { " · {showing.trait.name}" }
}
