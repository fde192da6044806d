import ./charts { column }
import ./ice { Shaft, Winter }
import ./samples { two_columns }

fn verdict(sketch: Sketch, winter: Winter, row: Int) -> Verdict? {
  readings = Surveys.of(two_columns()).readings
  judge_row(sketch.options(), try readings.first_where(it => it.winter == winter and it.row == row))
}

test "a row is only called short or over if no remaining rate could mend it" {
  var sketch = Sketch.blank(Surveys.of(two_columns()))
  expect verdict(sketch, :first, 0) == :matched
  expect verdict(sketch, :first, 1) == :short(1)
  expect verdict(sketch, :second, 3) == :open
  sketch.drafts[0].set_rates(:hanging, [3])
  expect verdict(sketch, :second, 3) == :over(1)
}

test "a mark counts every cell that's missing or extra, whichever rates are picked" {
  // In winter 2, row 2 is sure to have ice in the first four columns, and may in the fifth.
  sure = Draft.of(column(0, 12, (2, 1), (1, 1)))
  sketch = Sketch { drafts: [sure, sure, sure, sure, Draft.blank(sure.shaft)] }
  marks = [0, 1, 3, 4, 5, 6, 8, 9].map(total => judge_row(sketch.options(), Reading {
    winter: :second,
    row: 2,
    total,
  }))

  expect marks == [:over(4), :over(3), :over(1), :open, :open, :short(1), :short(3), :short(4)]
}

test "a known pillar is open until the rates decide it" {
  var draft = Draft.blank(Shaft { top: 0, height: 8, known_pillar: :third })
  expect judge_pillar(draft) == :open
  draft.set_rates(:hanging, [1])
  draft.set_rates(:rising, [2, 3])
  expect judge_pillar(draft) == :kept
  draft.set_start(:rising, 5)
  expect judge_pillar(draft) == :broken
}

test "a sketch solves the cave once its starts and asked rates are right and settled" {
  puzzle = Puzzle.of(two_columns()) else panic("the sample is unfair")
  var sketch = Sketch.blank(puzzle.surveys)
  sketch.drafts[0].set_start(:hanging, 2)
  sketch.drafts[1].set_start(:rising, 2)
  sketch.drafts[0].set_rates(:hanging, [1])
  sketch.drafts[0].set_rates(:rising, [2, 3])
  expect not sketch.solves(puzzle)
  sketch.drafts[0].toggle_rate(:rising, 3)
  expect sketch.solves(puzzle)
}
