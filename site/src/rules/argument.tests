import ./cave { Cave }
import ./correction { find_correction }
import ./samples { air_in, ice_in, work_of }
import ./sketch { Sketch }
import ./step { Clue }

// The argument for the next correction in the first cave, without its conclusion's outcome.
fn argue_in_porch(has_moved_tips: Bool, written: [Note]) -> List<(Clue, List<Note>, List<Note>)> {
  puzzle = Cave.charted(1).puzzle()
  var sketch = Sketch.blank(puzzle.surveys)
  if has_moved_tips {
    sketch.drafts[1].set_start(:hanging, 2)
    sketch.drafts[2].set_start(:rising, 2)
  }

  correction = find_correction(puzzle, sketch) else panic("it's solved")
  argue(puzzle.surveys, work_of(sketch, written: written).notes, correction)
    .map(it => (it.clue, it.uses, it.settles()))
}

test "a total settles a cell, and the cell gives a start" {
  expect argue_in_porch(false, []) == [
    (:total(Reading { winter: :first, row: 1, total: 2 }), [], [ice_in("B2", 1)]),
    (:column(1, true), [ice_in("B2", 1)], []),
  ]
  expect argue_in_porch(false, [ice_in("B2", 1)]) == [(:column(1, true), [ice_in("B2", 1)], [])]
}

test "a full row leaves air, and the air gives a rate" {
  expect argue_in_porch(true, []) == [
    (:total(Reading { winter: :third, row: 4, total: 3 }), [], [air_in("B5", 3)]),
    (:column(1, false), [air_in("B5", 3)], []),
  ]
  expect argue_in_porch(true, [air_in("B5", 3)]) == [(:column(1, false), [air_in("B5", 3)], [])]
}
