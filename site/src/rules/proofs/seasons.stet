part of seasons

proof fn only_ones_are_under_two(row: [List<Score>]) {
  claim if row.sum(scores => scores.size) > 0 and not is_under_two(row) {
    any at in 0..row.size { row[at].any(score => score > 1) }
  }
}
