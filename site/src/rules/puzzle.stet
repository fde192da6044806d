// A puzzle is a cavern whose surveys determine everything that the player is asked for.
import ./deduction { deduce }
import ./ice { Column }
import ./surveys { Surveys, asks_for_rates, asks_for_starts, fits }

// Only this file can make a Puzzle, so the page can't show one that's unfair.
pub type Puzzle { pub readonly surveys: Surveys, pub readonly answer: List<Column> }
  claim fits(@surveys, @answer)
  // No cavern fits the surveys with a different value for any start or rate that's asked for.
  claim every cavern: List<Column> {
    if fits(@surveys, cavern) {
      every at in 0..@answer.size { answers_alike(@answer[at], cavern[at]) }
    }
  }

// Whether two columns have the same value for everything that's asked of their shaft.
pub fn answers_alike(a: Column, b: Column) -> Bool {
  same_starts = a.hanging.start == b.hanging.start and a.rising.start == b.rising.start
  same_rates = a.hanging.rate == b.hanging.rate and a.rising.rate == b.rising.rate
  (same_starts or not asks_for_starts(a.shaft)) and (same_rates or not asks_for_rates(a.shaft))
}

// This is none unless the cavern can be deduced from its surveys, a row at a time.
pub fn Puzzle.of(answer: [Column]) -> Puzzle? {
  claim if result is some(puzzle) { puzzle.answer == answer }

  surveys = Surveys.of(answer)
  if not surveys.allow(answer) { return none }

  options = deduce(surveys)
  for at, column in answer {
    if not options[at].all(option => answers_alike(column, option)) { return none }
  }

  Puzzle { surveys, answer }
}
