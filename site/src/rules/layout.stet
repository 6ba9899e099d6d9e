// Makes a field, either from a map that someone typed or by drawing lots.
import random
import unicode
import ./field { Column, Field, Plot, Row, max_columns, max_rows }

pub type Problem = too_few_grasses | too_wide | too_long | listed_twice(name: Text)

pub fn Problem.message(self) -> Text {
  match self {
    :too_few_grasses => "A trial needs at least two grasses to compare."
    :too_wide => "A row can have at most {max_columns} plots."
    :too_long => "A field can have at most {max_rows} rows."
    :listed_twice(name) => "“{name}” is listed twice."
  }
}

// Reads a line for each row, with tabs or else commas between the names. A blank or a dash is a
// place with no plot. So a row of blank cells is a path, though an empty line is no row at all.
pub fn read_map(text: Str) -> Field {
  separator: u8 = if text.has('\t') { '\t' } else { ',' }
  lines = text.lines().filter(line => line.has(separator) or not line.is_blank())
  from_grid(lines.map(line => line.split(separator).map(cell => Text(unicode.trim(cell)))))
}

// Lays out a randomized complete block design. Each block has one plot of every grass.
pub fn draw_lots(names_text: Str, blocks: Int, columns: Column, seed: Int) -> Field {
  names = read_names(names_text)
  var rng = random.new(seed), places = List<Text>()
  for _ in 0..blocks {
    var block = copy names
    rng.shuffle(edit block)
    places.append(block)
  }

  from_grid(places.chunks(columns).map(row => row.list()))
}

fn read_names(text: Str) -> List<Text> {
  names = text.lines().map(line => Text(unicode.trim(line))).filter(name => not is_gap(name))
  var seen = Set<Text>()
  for name in names {
    if not seen.add(unicode.name_key(name)) { fail Problem.listed_twice(name) }
  }

  names
}

fn is_gap(name: Str) -> Bool { name.chars.all(it => it is '-' | '–' | '—' | '−') }

fn from_grid(grid: [List<Text>]) -> Field {
  grasses = grasses_in(grid)
  if grasses.size < 2 { fail Problem.too_few_grasses }
  keys = grasses.map(name => unicode.name_key(name))

  var plots = List<Plot>()
  for down, names in grid {
    for across, name in names {
      if is_gap(name) { continue }
      row = Row.of(down + 1) else fail Problem.too_long
      column = Column.of(across + 1) else fail Problem.too_wide
      grass = keys.find(unicode.name_key(name)) else panic("every name is a grass")
      plots.push(Plot { row, column, grass })
    }
  }

  Field.of(grasses, plots) else panic("the plots were made in order")
}

// Names that differ only in case are one grass, which is spelled as it first appears.
fn grasses_in(grid: [List<Text>]) -> List<Text> {
  var seen = Set<Text>(), grasses = List<Text>()
  for name in grid.flatten() {
    if not is_gap(name) and seen.add(unicode.name_key(name)) { grasses.push(name) }
  }

  grasses.sorted_by(name => unicode.name_key(name))
}
