import ./charts { column }
import ./samples { two_columns }

test "a row with no ice rules out every spike that would reach it" {
  var options = first_options(Surveys.of([column(0, 8, (2, 1), (1, 1))]))
  reading = Reading { winter: :first, row: 2, total: 0 }
  expect insight(options, reading) == :full
  expect narrow(edit options, reading)
  expect Set.of(options[0].map(option => option.hanging.start)) == Set.of([1, 2])
  expect not narrow(edit options, reading)
}

test "a row that either of two columns could fill says nothing yet" {
  surveys = Surveys.of([column(0, 8, (2, 1), (1, 1)), column(0, 8, (1, 1), (1, 1))])
  expect insight(first_options(surveys), Reading { winter: :first, row: 1, total: 1 }) is none
  expect insight(first_options(surveys), Reading { winter: :first, row: 1, total: 2 }) == :stretched
}

test "deduction settles all but the rates of an early pillar" {
  options = deduce(Surveys.of(two_columns()))
  expect options[0] == [two_columns()[0]]
  expect options[1].size == 9
  expect options[1].all(option => option.hanging.start == 1 and option.rising.start == 2)
}
