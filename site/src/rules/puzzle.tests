import ./charts { column }
import ./samples { two_columns }

test "a cavern that can be deduced is a puzzle" { expect Puzzle.of(two_columns()) is not none }

test "two columns whose ice could be swapped aren't a puzzle" {
  expect Puzzle.of([column(0, 12, (2, 1), (1, 1)), column(0, 12, (1, 1), (1, 1))]) is none
}

test "a pillar that hides its rates has to be known, so that they aren't asked for" {
  expect Puzzle.of([column(0, 5, (1, 2), (1, 1))]) is none
  expect Puzzle.of([column(0, 5, (1, 2), (1, 1), known_pillar: :second)]) is not none
}

test "a pillar that hides its starts has to be known too" {
  expect Puzzle.of([column(0, 5, (3, 2), (2, 1))]) is none
  expect Puzzle.of([column(0, 5, (3, 2), (2, 1), known_pillar: :first)]) is not none
}

test "an early pillar has to be known even if the totals would settle it" {
  // Only two spikes that grow by 3 could close this gap in one winter.
  expect Puzzle.of([column(0, 8, (1, 3), (1, 3))]) is none
  expect Puzzle.of([column(0, 8, (1, 3), (1, 3), known_pillar: :second)]) is not none
}

test "a pillar that joins in the last winter needn't be known" {
  expect Puzzle.of([column(0, 8, (1, 2), (1, 1))])?.answer[0].joins_in() == :third
}

test "a pillar that's noted in the wrong winter isn't a puzzle" {
  expect Puzzle.of([column(0, 5, (1, 2), (1, 1), known_pillar: :third)]) is none
}
