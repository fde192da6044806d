// A puzzle is a cavern whose surveys determine everything that the player is asked for.
import ./deduction { deduce, is_dead_end }
import ./ice { Column, Side }
import ./surveys { Surveys, asks_for_rates, asks_for_starts, fits, lists_every_row }

// Only this file can make a Puzzle, so the page can't show one that's unfair.
pub type Puzzle { pub readonly surveys: Surveys, pub readonly answer: List<Column> }
  claim fits(@surveys, @answer)
  claim lists_every_row(@surveys)
  // The help lets the player rely on this: a column with no tag was still open in winter 2.
  claim every column in @answer {
    if column.is_pillar(:second) { column.shaft.known_pillar is not none }
  }
  // No cavern fits the surveys with a different value for any start or rate that's asked for.
  claim every cavern: List<Column> {
    if fits(@surveys, cavern) {
      every at in 0..@answer.size { answers_alike(@answer[at], cavern[at]) }
    }
  }
  // It needs no guess. In whatever order the rows are read, they end by settling all that's asked.
  claim every options: List<List<Column>> {
    if is_dead_end(@surveys, options, @answer) {
      every at, choices in options {
        every column in choices { answers_alike(@answer[at], column) }
      }
    }
  }

// Whether two columns have the same value for everything that's asked of their shaft.
pub fn answers_alike(a: Column, b: Column) -> Bool {
  same_starts = a.hanging.start == b.hanging.start and a.rising.start == b.rising.start
  same_rates = a.hanging.rate == b.hanging.rate and a.rising.rate == b.rising.rate
  (same_starts or not asks_for_starts(a.shaft)) and (same_rates or not asks_for_rates(a.shaft))
}

// The player is asked for just the starts and rates of spikes that were still apart when they'd
// have shown them, and the surveys leave no doubt about any of those.
pub proof fn asks_what_surveys_show(puzzle: Puzzle, cavern: List<Column>, at: Int, side: Side) {
  require fits(puzzle.surveys, cavern), 0 <= at < cavern.size

  spec truth = puzzle.answer[at]
  claim asks_for_starts(puzzle.surveys.shafts[at]) == not truth.is_pillar(:first)
  claim asks_for_rates(puzzle.surveys.shafts[at]) == not truth.is_pillar(:second)
  claim truth.is_pillar(:first) or cavern[at].spike(side).start == truth.spike(side).start
  claim truth.is_pillar(:second) or cavern[at].spike(side).rate == truth.spike(side).rate
}

// This is none unless every early pillar is known, and the cavern can be deduced from its surveys,
// a row at a time.
pub fn Puzzle.of(answer: [Column]) -> Puzzle? {
  claim if result is some(puzzle) { puzzle.answer == answer }

  if answer.any(it => it.is_pillar(:second) and it.shaft.known_pillar is none) { return none }

  surveys = Surveys.of(answer)
  if not surveys.allow(answer) { return none }

  options = deduce(surveys)
  for at, column in answer {
    if not options[at].all(option => answers_alike(column, option)) { return none }
  }

  Puzzle { surveys, answer }
}
