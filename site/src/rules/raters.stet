// Splits each walk's level into the rater's part and the day's, by a second median polish. The
// standings don't depend on this, since they remove a walk's whole level.
import unicode
import ./grid { Grid }
import ./linking
import ./points
import ./polish
import ./sheet { Sheet }

// `lean` is how much more a rater gives than the middle one, in parts of a point. It's none for
// someone who can't be told apart from the days on which they walked.
pub data Rater { key name: Text, walk_count: Int, lean: Int? }

// Turf changes slowly enough that two raters who walk in the same week see much the same thing.
pub fn raters_of(sheets: [Sheet], levels: [Int?]) -> List<Rater> {
  names = names_of(sheets.map(sheet => sheet.rater))
  rows = sheets.map(sheet => names.find_where(name => is_same_name(name, sheet.rater)))
  weeks = Set.of(sheets.map(sheet => sheet.date.monday())).keys()
  var cells = Map<(Int?, Int?), List<Int>>()
  for at, sheet in sheets {
    if levels[at] is some(level) {
      cells.get_or_insert((rows[at], weeks.find(sheet.date.monday())), []).push(level)
    }
  }

  grid = Grid.of(
    names.size,
    weeks.size,
    (rater, week) => points.median(try cells.get((some(rater), some(week)))),
  )
  leans = leans_in(grid)
  List.filled_by(names.size, row => Rater {
    name: names[row],
    walk_count: rows.count(it => it == row),
    lean: leans[row],
  })
}

fn leans_in(grid: Grid) -> List<Int?> {
  shared = grid.among(List.filled(grid.height(), true))
  has_overlap = List.filled_by(grid.height(), row => shared.rows[row].any(cell => cell is not none))
  polish.polish(grid.among(linking.main_group(grid, has_overlap))).effects
}

// Each rater once, in alphabetical order, spelled as on their first walk.
pub fn names_of(walkers: [Text]) -> List<Text> {
  var seen = Set<Text>(), names = List<Text>()
  for name in walkers {
    if seen.add(unicode.name_key(name)) { names.push(name) }
  }

  names.sorted_by(name => unicode.name_key(name))
}

pub fn is_same_name(a: Str, b: Str) -> Bool { unicode.name_key(a) == unicode.name_key(b) }

pub fn lean_of(raters: [Rater], name: Str) -> Int? {
  (try raters.first_where(rater => is_same_name(rater.name, name))).lean
}
