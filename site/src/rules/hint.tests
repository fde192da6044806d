import ./cave { Cave }
import ./charts { charted_count, column }
import ./samples { two_columns }

test "the first hint is the first row that the sketch falls short of" {
  puzzle = Puzzle.of(two_columns()) else panic("the sample is unfair")
  expect find_hint(puzzle, Sketch.blank(puzzle.surveys)) == Hint {
    reason: :row(Reading { winter: :first, row: 1, total: 1 }, :stretched, [0]),
    column: 0,
    side: :hanging,
    finding: :starts([2]),
  }
}

test "a known pillar can rule out a rate before any row is read" {
  puzzle = Puzzle.of([column(0, 6, (1, 1), (1, 1), known_pillar: :third)]) else panic("unfair")
  hint = find_hint(puzzle, Sketch.blank(puzzle.surveys))
  expect hint?.reason == :pillar(:third) and hint?.finding == :rates([1, 2])
}

// Follows hints to the end. Each has to be true, and to keep whatever was right before it.
fn follow_hints(puzzle: Puzzle, take sketch: Sketch) {
  for _ in 0..300 {
    hint = find_hint(puzzle, sketch) else break
    truth = puzzle.answer[hint.column].spike(hint.side)
    match hint.finding {
      :starts(starts) => expect starts.has(truth.start)
      :rates(rates) => expect rates.has(truth.rate)
    }

    if hint.reason is :row(reading, _, icy) {
      for at, column in puzzle.answer {
        expect icy.has(at) == column.has_ice(reading.winter, reading.row)
      }
    }

    before = copy sketch.drafts[hint.column]
    hint.apply(puzzle, edit sketch)
    expect sketch.drafts[hint.column] != before
    for side in Side.all {
      (spike, was) = (puzzle.answer[hint.column].spike(side), before.guess(side))
      now = sketch.drafts[hint.column].guess(side)
      expect was.start != spike.start or now.start == spike.start
      expect not was.rates.has(spike.rate)
        or (now.rates.has(spike.rate) and now.rates.all(rate => was.rates.has(rate)))
    }
  }

  expect sketch.solves(puzzle)
}

test "hints alone solve every charted cave" {
  set_time_limit(120s)
  for number in 1..=charted_count {
    puzzle = Cave.charted(number).puzzle()
    follow_hints(puzzle, Sketch.blank(puzzle.surveys))
  }
}

// These caves are small, and between them have every kind of pillar.
type EarlyCave = Int where 1 <= it <= 5

test "hints lead out of any muddle" (number: EarlyCave, moves: List<(u8, Side, Winter, u8)>) {
  set_time_limit(120s)
  puzzle = Cave.charted(number).puzzle()
  var sketch = Sketch.blank(puzzle.surveys)
  for (at, side, winter, length) in moves {
    sketch.drafts[at % sketch.drafts.size].move_tip(side, winter, length % 14)
  }

  follow_hints(puzzle, sketch)
}
