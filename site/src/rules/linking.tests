// Each line is a row, with an x for each cell. The answer has a letter for each row of the group.
fn group(lines: [Str], left_out: [Int] = []) -> Text {
  grid = Grid.of(lines.size, lines[0].size, (row, column) => if lines[row][column] == 'x' {
    1
  } else {
    none
  })

  is_member = main_group(grid, List.filled_by(lines.size, row => not left_out.has(row)))
  List
    .filled_by(lines.size, row => if is_member[row] { Text("abcdef"[row..row + 1]) } else { "" })
    .join("")
}

test "a chain of shared columns links rows that never meet" {
  expect group(["..x", "x..", ".xx", "xx."]) == "abcd"
}

test "a smaller island is left out, even if it comes first" {
  expect group(["x.", "x.", ".x", ".x", ".x"]) == "cde"
}

test "with no majority, there's no group" {
  expect group(["x.", "x.", ".x", ".x"]) == ""
  expect group(["x"]) == ""
}

test "a row that isn't a candidate is no bridge" {
  expect group(["x.", "x.", "xx", ".x"]) == "abcd"
  expect group(["x.", "x.", "xx", ".x"], left_out: [2]) == "ab"
}
