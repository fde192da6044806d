import ./cave { Cave, CaveNumber, Seed }
import ./charts { charted_count, column }
import ./generator { CaveSize }
import ./samples { two_columns }

test "the first correction is the first row that the sketch falls short of" {
  puzzle = Puzzle.of(two_columns()) else panic("the sample is unfair")
  expect find_correction(puzzle, Sketch.blank(puzzle.surveys))
    == Correction { column: 0, side: :hanging, finding: :starts([2], :exactly(2)) }
}

test "a known pillar can rule out a rate before any row is read" {
  puzzle = Puzzle.of([column(0, 6, (1, 1), (1, 1), known_pillar: :third)]) else panic("unfair")
  correction = find_correction(puzzle, Sketch.blank(puzzle.surveys))
  expect correction?.finding == :rates([1, 2])
}

// Follows corrections to the end. Each has to be true, and to keep whatever was right before it.
fn follow_corrections(puzzle: Puzzle, take sketch: Sketch) {
  for _ in 0..300 {
    correction = find_correction(puzzle, sketch) else break
    truth = puzzle.answer[correction.column].spike(correction.side)
    match correction.finding {
      :starts(starts, _) => expect starts.has(truth.start)
      :rates(rates) => expect rates.has(truth.rate)
    }

    before = copy sketch.drafts[correction.column]
    correction.apply(puzzle, edit sketch)
    expect sketch.drafts[correction.column] != before
    for side in Side.all {
      (spike, was) = (puzzle.answer[correction.column].spike(side), before.guess(side))
      now = sketch.drafts[correction.column].guess(side)
      expect was.start != spike.start or now.start == spike.start
      expect not was.rates.has(spike.rate)
        or (now.rates.has(spike.rate) and now.rates.all(rate => was.rates.has(rate)))
    }
  }

  expect sketch.solves(puzzle)
}

test "corrections alone solve every charted cave" {
  set_time_limit(120s)
  for number in 1..=charted_count {
    puzzle = Cave.charted(number).puzzle()
    follow_corrections(puzzle, Sketch.blank(puzzle.surveys))
  }
}

type Move = tip(Winter, u8) | cross_out(Rate)

fn muddle(puzzle: Puzzle, moves: [(u8, Side, Move)]) -> Sketch {
  var sketch = Sketch.blank(puzzle.surveys)
  for (at, side, move) in moves {
    edit draft = sketch.drafts[at % sketch.drafts.size]
    match move {
      :tip(winter, length) => draft.move_tip(side, winter, length % 20)
      :cross_out(rate) => draft.toggle_rate(side, rate)
    }
  }

  sketch
}

test "corrections lead out of moved tips and crossed-out rates in any charted cave" (
  number: CaveNumber,
  moves: List<(u8, Side, Move)>,
) {
  set_time_limit(120s)
  puzzle = Cave.charted(number).puzzle()
  follow_corrections(puzzle, muddle(puzzle, moves))
}

test "corrections lead out of a muddle in a new cave" (
  size: CaveSize,
  seed: Seed,
  moves: List<(u8, Side, Move)>,
) {
  set_time_limit(120s)
  puzzle = Cave.uncharted(size, seed).puzzle()
  follow_corrections(puzzle, muddle(puzzle, moves))
}

test "corrections finish every charted cave in which each spike has one rate crossed out" {
  set_time_limit(120s)
  for number in 1..=charted_count {
    puzzle = Cave.charted(number).puzzle()
    for rate in all_rates {
      var sketch = Sketch.blank(puzzle.surveys)
      for edit draft in sketch.drafts {
        for side in Side.all { draft.toggle_rate(side, rate) }
      }

      follow_corrections(puzzle, sketch)
    }
  }
}

// The hanging spike grows by 1, and the first correction only says that it grows by 1 or 2.
fn rates_after_correction(left: [Rate]) -> List<Rate> {
  puzzle = Puzzle.of([column(0, 6, (1, 1), (1, 1), known_pillar: :third)]) else panic("unfair")
  var sketch = Sketch.blank(puzzle.surveys)
  sketch.drafts[0].set_rates(:hanging, left)
  correction = find_correction(puzzle, sketch) else panic("there's no correction")
  correction.apply(puzzle, edit sketch)
  sketch.drafts[0].hanging.rates
}

test "a correction keeps a crossed-out rate out, unless the true one was crossed out" {
  expect rates_after_correction([1, 2, 3]) == [1, 2]
  expect rates_after_correction([1, 3]) == [1]

  // Then the spike gets just the rates that the correction names.
  expect rates_after_correction([2, 3]) == [1, 2]
  expect rates_after_correction([3]) == [1, 2]
}
