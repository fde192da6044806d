test "a correction says no more about a start than has been deduced" {
  expect explain_start(Bound.of([1], 3)) == "starts 1 cell long"
  expect explain_start(Bound.of([3, 4], 1)) == "starts at least 3 cells long"
  expect explain_start(Bound.of([1, 2], 5)) == "starts at most 2 cells long"
  expect explain_start(Bound.of([1, 4], 2)) == "can't start 2 cells long"
}

test "a correction names its spike, and each rate that's left" {
  expect explain_correction(Correction { column: 2, side: :rising, finding: :rates([1, 2]) })
    == "C's rising spike grows by 1 or 2 each winter"
}
