// The plots on the ground, and the grass that grows in each.
import json { Json }
import unicode

// A plot's number is its row followed by two digits for its column, so 305 is fifth in row 3.
pub const max_columns = 99
pub const max_rows = 999

pub type Row = Int where 1 <= it <= max_rows
pub type Column = Int where 1 <= it <= max_columns

// `grass` is a position in the field's list of grasses.
pub data Plot { row: Row, column: Column, grass: Size }
pub Plot is Json

pub fn Plot.number(self) -> Int { @row * 100 + @column }

pub type Field { pub readonly grasses: List<Text>, pub readonly plots: List<Plot> }
  claim every plot in @plots { plot.grass < @grasses.size }
  // No two plots have the same number, so no score can be counted for two of them.
  claim every i in 1..@plots.size { @plots[i - 1].number() < @plots[i].number() }

pub Field is Json

pub fn Field.of(grasses: [Text], plots: [Plot]) -> Field? {
  if plots.any(plot => plot.grass >= grasses.size) { return none }
  for i in 1..plots.size {
    if plots[i - 1].number() >= plots[i].number() { return none }
  }

  Field { grasses: grasses.list(), plots: plots.list() }
}

pub fn Field.rows(self) -> Int { @plots.map(plot => Int(plot.row)).max() else 0 }

pub fn Field.columns(self) -> Int { @plots.map(plot => Int(plot.column)).max() else 0 }

pub fn Field.plot(self, number: Int) -> Plot? {
  @plots.first_where(plot => plot.number() == number)
}

pub fn Field.plots_of(self, grass: Int) -> List<Plot> { @plots.filter(plot => plot.grass == grass) }

// A plot knows its grass by position, so one name may be changed, and the names may not be moved.
pub spec fn keeps_layout(was: Field, now: Field) -> Bool {
  now.plots == was.plots
    and now.grasses.size == was.grasses.size
    and every a in 0..was.grasses.size {
      every b in 0..a {
        now.grasses[a] == was.grasses[a] or now.grasses[b] == was.grasses[b]
      }
    }
}

// Returns false, and changes nothing, if the name is blank or is another grass's.
pub fn Field.rename(edit self, grass: Size, name: Str) -> Bool {
  claim keeps_layout(old self, self)

  owner = @grasses.find_where(other => unicode.name_key(other) == unicode.name_key(name))
  if name.is_blank() or (owner else grass) != grass { return false }
  @grasses[grass] = name
  true
}
