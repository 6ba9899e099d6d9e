// A browser may clear a site's data when space is short, unless it has agreed to keep it.
import ./shelf

pub port Keeper {
  // This shows the person nothing.
  has_agreed() within 1m -> yes | no

  // This may put a question to the person, who need never answer.
  ask() within 24h -> yes | no
}

pub data BrowserKeeper {}

pub BrowserKeeper is Keeper {
  fn has_agreed(self) -> Keeper.has_agreed {
    if await shelf.is_persisted() { :yes } else { :no }
  }

  fn ask(self) -> Keeper.ask {
    if await shelf.persist() { :yes } else { :no }
  }
}

pub var is_kept = false

pub action check() {
  restart if running

  @is_kept = await Keeper.has_agreed() is :yes
}

// Nothing waits for this, and a question that got no answer doesn't stop the next.
pub action ask() {
  overlap if running

  if await Keeper.has_agreed() is :yes or await Keeper.ask() is :yes {
    // An answer that's still on its way is older than this one.
    check.stop()
    @is_kept = true
  }
}
