test "a hint says no more about a start than has been deduced" {
  expect explain_start(Bound.of([1], 3)) == "starts 1 cell long"
  expect explain_start(Bound.of([3, 4], 1)) == "starts at least 3 cells long"
  expect explain_start(Bound.of([1, 2], 5)) == "starts at most 2 cells long"
  expect explain_start(Bound.of([1, 4], 2)) == "can't start 2 cells long"
}

test "a hint names its row from 1, and the columns that have ice there" {
  hint = Correction {
    reason: :row(Reading { winter: :second, row: 6, total: 3 }, :full, [0, 1, 3]),
    column: 2,
    side: :rising,
    finding: :rates([1, 2]),
  }

  expect explain_reason(hint)
    == "In winter 2, row 7 has 3 cells of ice. A, B and D must have ice there, which leaves none for any other column."
  expect explain_finding(hint) == "C's rising spike grows by 1 or 2 each winter"
}
