// A trial is a field, and what the breeder has decided about it. Its walks are kept separately.
import json { Json }
import time
import ./field { Field, Plot }
import ./route { Route }
import ./traits { AddedTraits, Trait, none_added, quality }
import ./walk { Walk }

pub table Hemisphere | label: Str {
  north              | "Northern: summer is June to August"
  south              | "Southern: summer is December to February"
}

pub Hemisphere is Json

// Both days are part of the drought.
pub data Drought { first_day: time.Date, last_day: time.Date } where first_day <= last_day
pub Drought is Json

pub data Trial {
  key id: Text,
  name: Text,
  field: Field,
  route: Route = :serpentine,
  hemisphere: Hemisphere = :north,
  droughts: List<Drought> = [],
  // The numbers of the plots whose scores stay in the book, and are left out of the results.
  plots_set_aside: List<Int> = [],
  added_traits: AddedTraits = none_added,
}

pub Trial is Json

// A trial is saved apart from its walks, so another tab may have saved it without a trait that one
// of them has. That trait comes last, and goes by its id until it's added again.
pub fn Trial.traits(self, walks: [Walk]) -> List<Trait> {
  claim result.starts_with([quality] + @added_traits.names.map(name => Trait.named(name)))

  // No score is ever under a trait that can't be shown.
  claim every walk in walks {
    every id, _ in walk.marks { result.any(it => it.id == id) }
  }

  var all = [quality] + @added_traits.names.map(name => Trait.named(name))
  walked = walks.flat_map(walk => walk.marks.keys())
  for at, id in walked {
    invariant every done in walked[..at] { all.any(it => it.id == done) }

    if not all.any(it => it.id == id) { all.push(Trait { id, name: id }) }
  }

  all
}

pub fn Trial.counted_plots(self, grass: Int) -> List<Plot> {
  @field.plots.filter(plot => plot.grass == grass and not @plots_set_aside.has(plot.number()))
}

// Returns false, and adds nothing, if another drought has any of the same days.
pub fn Trial.add_drought(edit self, drought: Drought) -> Bool {
  if @droughts.any(it => it.first_day <= drought.last_day and drought.first_day <= it.last_day) {
    return false
  }

  @droughts.push(drought)
  @droughts.sort_by(it => it.first_day)
  true
}

pub fn Trial.set_plot_aside(edit self, plot: Int, is_set_aside: Bool) {
  @plots_set_aside.retain(other => other != plot)
  if is_set_aside { @plots_set_aside.push(plot) }
}
