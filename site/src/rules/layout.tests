fn planted(field: Field) -> List<Text> {
  field.plots.map(plot => "{plot.number()} {field.grasses[plot.grass]}")
}

test "a typed map may have gaps, short rows and careless capitals" {
  field = read_map("Rye, Bent, -, Fescue\r\n\n , bent ,RYE\n")
  expect field.grasses == ["Bent", "Fescue", "Rye"]
  expect planted(field) == ["101 Rye", "102 Bent", "104 Fescue", "202 Bent", "203 Rye"]
  expect (field.rows(), field.columns()) == (2, 4)
}

test "a map from a spreadsheet may have commas in its names" {
  expect planted(read_map("Rye, early\tBent")) == ["101 Rye, early", "102 Bent"]
}

test "an empty row of a spreadsheet is a path, and doesn't renumber the rows below it" {
  expect planted(read_map("Rye\tBent\n\t\nBent\tRye"))
    == ["101 Rye", "102 Bent", "301 Bent", "302 Rye"]
}

test "a long dash is a gap too" {
  expect read_map("Rye, –, Bent, —").grasses == ["Bent", "Rye"]
}

test "each plot is where the map has it, however the gaps are written" (seed: Int) {
  var rng = random.new(seed), lines = List<Text>(), expected = List<Text>()
  separator = each("\t", ",", ", ")
  for row in 1..=5 {
    is_path = row < 5 and rng.chance(0.3)
    var cells = List<Text>()
    for column in 1..=3 {
      if row < 5 and (is_path or rng.chance(0.3)) {
        cells.push(["", "", "", " ", "-", "--", "–", "—", "−"][rng.below(9)])
      } else {
        name = ["Rye", "TF-207", "3–4"][column - 1]
        cells.push(name)
        expected.push("{row}0{column} {name}")
      }
    }

    lines.push(cells.join(separator))
  }

  expect planted(read_map(lines.join(each("\n", "\r\n")))) == expected
}

test "a map that can't be a trial is refused" {
  expect read_map("") fails :too_few_grasses
  expect read_map("Rye, rye") fails :too_few_grasses
  expect read_map("Rye,".repeat(98) + "Bent").columns() == 99
  expect read_map("Rye,".repeat(99) + "Bent") fails :too_wide
  expect read_map("Rye, Bent\n".repeat(1000)) fails :too_long
}

test "each block that's drawn has every grass once" (seed: Int, columns: Column) {
  field = draw_lots("A\nB\n\nC\nD\nE", 3, columns, seed)
  expect field.plots.size == 15
  for block in field.plots.chunks(5) {
    expect block.map(plot => Int(plot.grass)).sorted() == [0, 1, 2, 3, 4]
  }
}

test "a grass can't be entered in the draw twice" {
  expect draw_lots("Rye\nBent\nrye ", 3, 4, 1) fails :listed_twice("rye")
}
