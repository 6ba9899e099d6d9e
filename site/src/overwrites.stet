// A walk is saved whole, so a tab that hadn't heard of this one's scores may save over them. This
// tab remembers what was scored in it, and takes that back in as it would a backup's.
import ./book
import ./rules/walk { Walk }

// Each walk that was scored in this tab, as it stood after the last mark here, less the traits that
// have been unticked since.
var scored_here = Map<Text, Walk>()

pub fn remember(id: Str, walk: Walk) {
  if not walk.is_blank() { @scored_here[id] = walk }
}

pub fn restore_scores() {
  forget_unticked()
  for _, mine in @scored_here { _ = book.merge_walk(mine) }
}

// The skips of a trait that has been unticked would otherwise be taken back in if it were ticked
// again. A trait that has had a score here isn't forgotten.
pub fn forget_unticked() {
  for id in @scored_here.keys() {
    ticked = book.walk(id)?.marks.keys() else continue
    if edit @scored_here.get(id) is some(mine) {
      mine.set_traits(ticked.filter(trait => mine.has(trait)))
    }
  }
}
