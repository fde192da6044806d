import ./charts { column }
import ./samples { two_columns }

fn totals(surveys: Surveys, winter: Winter) -> List<Int> {
  surveys.readings.filter(reading => reading.winter == winter).map(reading => reading.total)
}

test "a survey counts every row, and each cell of a pillar once" {
  surveys = Surveys.of(two_columns())
  expect totals(surveys, :first) == [1, 1, 1, 0, 0, 1, 1, 0, 0, 1]
  expect totals(surveys, :second) == [1, 1, 2, 1, 1, 1, 1, 1, 1, 1]
  expect totals(surveys, :third) == [1, 1, 2, 2, 1, 2, 2, 1, 1, 1]
}

test "the surveys allow their own cavern, but not one with another start or rate" {
  surveys = Surveys.of(two_columns())
  pillar = two_columns()[1]
  expect surveys.allow(two_columns())
  expect not surveys.allow([column(0, 10, (1, 1), (1, 2)), pillar])
  expect not surveys.allow([column(0, 10, (2, 1), (1, 3)), pillar])
  expect not surveys.allow([pillar])
}

test "any rates that close a pillar in time are allowed" {
  faster = column(2, 5, (1, 3), (2, 3), known_pillar: :second)
  expect Surveys.of(two_columns()).allow([two_columns()[0], faster])
}

test "a known pillar has to join in its own winter, and no sooner" {
  shaft = Shaft { top: 0, height: 6, known_pillar: :third }
  expect suits(shaft, column(0, 6, (1, 1), (1, 1), known_pillar: :third))
  expect not suits(shaft, column(0, 6, (1, 3), (1, 1), known_pillar: :third))
}
