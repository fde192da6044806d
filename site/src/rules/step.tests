import ./charts { charts }
import ./correction { Finding }
import ./samples { air_in, ice_in }

fn is_sound_in_porch(clue: Clue, uses: List<Note>, outcome: Outcome) -> Bool {
  Step { clue, uses, outcome }.is_sound(charts[0].cavern.map(column => column.shaft))
}

fn b_hanging(finding: Finding) -> Outcome {
  :conclusion(Correction { column: 1, side: :hanging, finding })
}

test "a total settles a cell only with the notes that it needs" {
  row_3 = Clue.total(Reading { winter: :first, row: 2, total: 2 })
  expect is_sound_in_porch(row_3, [air_in("B3", 2)], :cells([ice_in("C3", 1)]))
  expect is_sound_in_porch(row_3, [ice_in("C3", 1)], :cells([air_in("B3", 1)]))
  expect not is_sound_in_porch(row_3, [ice_in("C3", 2)], :cells([air_in("B3", 1)]))
  expect not is_sound_in_porch(row_3, [ice_in("C3", 1)], :cells([air_in("B3", 2)]))
  expect not is_sound_in_porch(row_3, [], :cells([ice_in("C3", 1)]))
}

test "ice is only the hanging spike's if the step says that the column has no tag" {
  at_least_two = b_hanging(:starts([2, 3], :at_least(2)))
  expect is_sound_in_porch(:column(1, true), [ice_in("B2", 1)], at_least_two)
  expect not is_sound_in_porch(:column(1, false), [ice_in("B2", 1)], at_least_two)
  expect not is_sound_in_porch(:column(1, true), [ice_in("B2", 2)], at_least_two)
}

test "air can give a rate by the rules of growth alone" {
  expect is_sound_in_porch(:column(1, false), [air_in("B5", 3)], b_hanging(:rates([1])))
  expect not is_sound_in_porch(:column(1, true), [air_in("B6", 3)], b_hanging(:rates([1])))
  expect not is_sound_in_porch(:column(2, true), [air_in("B5", 3)], b_hanging(:rates([1])))
}
