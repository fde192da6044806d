test "every charted cave is a puzzle" {
  expect charts.size == charted_count
  for chart in charts { expect Puzzle.of(chart.cavern) is not none }
}

test "every pillar that stands by the second winter is known, as the help says" {
  for chart in charts {
    for column in chart.cavern {
      expect not column.is_pillar(:second) or column.shaft.known_pillar is not none
    }
  }
}

test "a cave's id leads back to it" (cave: Cave) { expect Cave.parse(cave.id()) == cave }

test "a mistyped id is no cave" {
  expect Cave.parse("large-512") == Cave.uncharted(:large, 512)
  for id in ["", "0", "13", "-1", "large", "large-", "large--1", "huge-1", "small-100000"] {
    expect Cave.parse(id) is none
  }
}
