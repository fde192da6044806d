// A correction is the first thing that the solver finds which the player's sketch hasn't caught up
// with. hint.stet makes a hint of one, by arguing for it.
import ./bound { Bound }
import ./deduction { Insight, all_suit, first_options, insight, is_dead_end, narrow }
import ./draft { Draft, Guess }
import ./ice { Column, Length, Rate, Side, Spike, Winter, all_rates }
import ./options { can_pick }
import ./puzzle { Puzzle, answers_alike }
import ./sketch { Sketch, is_right }
import ./surveys { Reading, asks_for_rates, asks_for_starts }

// The values that are still possible for a spike, in order. The sketch has one that isn't. `said`
// is what the player is told of the starts.
pub type Finding = starts(possible: List<Int>, said: Bound) | rates(List<Rate>)

// Whether what the player is told is so of this spike.
pub fn Finding.allows(self, spike: Spike) -> Bool {
  match self {
    :starts(_, said) => said.allows(spike.start)
    :rates(rates) => rates.has(spike.rate)
  }
}

pub data Correction { column: Int, side: Side, finding: Finding }

// Whether all that the correction says is so in this cavern.
spec fn Correction.is_true_of(self, cavern: [Column]) -> Bool {
  0 <= @column < cavern.size and @finding.is_true_of(cavern[@column].spike(@side))
}

// The move goes by the order of the starts, so that matters too.
spec fn Finding.is_true_of(self, spike: Spike) -> Bool {
  match self {
    :starts(starts, said) =>
      starts.has(spike.start) and said.allows(spike.start) and are_ascending_lengths(starts)
    :rates(rates) => rates.has(spike.rate)
  }
}

spec fn are_ascending_lengths(starts: [Int]) -> Bool {
  every at, start in starts {
    start >= 1 and every earlier in 0..at { starts[earlier] < start }
  }
}

// Whether the finding is about something that's asked for, and rules out a value that the draft
// has.
pub spec fn Finding.corrects(self, draft: Draft, side: Side) -> Bool {
  match self {
    :starts(starts, _) => asks_for_starts(draft.shaft) and not starts.has(draft.guess(side).start)
    :rates(rates) => asks_for_rates(draft.shaft)
      and any rate in draft.guess(side).rates { not rates.has(rate) }
  }
}

// Whether the correction is true, and tells the player something that their sketch has missed.
pub spec fn Correction.is_for(self, puzzle: Puzzle, sketch: Sketch) -> Bool {
  sketch.is_of(puzzle.surveys)
    and @is_true_of(puzzle.answer)
    and @finding.corrects(sketch.drafts[@column], @side)
}

pub fn find_correction(puzzle: Puzzle, sketch: Sketch) -> Correction? {
  // There's a correction for as long as the cave is unsolved.
  claim if sketch.is_of(puzzle.surveys) { (result is none) == is_right(sketch, puzzle.answer) }
  claim if sketch.is_of(puzzle.surveys) and result is some(found) { found.is_for(puzzle, sketch) }

  var options = first_options(puzzle.surveys)
  loop {
    invariant can_pick(options, puzzle.answer) and all_suit(puzzle.surveys, options)

    if first_finding(options, sketch) is some((column, side, finding)) {
      return Correction { column, side, finding }
    }

    reading = next_reading(options, puzzle.surveys.readings) else {
      proof dead_end_is_right(puzzle, sketch, options)
      return none
    }

    _ = narrow(edit options, reading)
  }
}

// A sketch that has kept up with the solver to the end is right.
proof fn dead_end_is_right(puzzle: Puzzle, sketch: Sketch, options: List<List<Column>>) {
  require is_dead_end(puzzle.surveys, options, puzzle.answer), keeps_up(sketch, options)

  claim if sketch.is_of(puzzle.surveys) { is_right(sketch, puzzle.answer) }

  if sketch.is_of(puzzle.surveys) {
    prove every at, draft in sketch.drafts {
      draft.is_settled() and answers_alike(puzzle.answer[at], draft.slowest())
    } by {
      // Just one rate is possible, and a second entry would be a different one.
      prove draft.hanging.rates.size == 1 or draft.hanging.rates[0] < draft.hanging.rates[1]
      prove draft.rising.rates.size == 1 or draft.rising.rates[0] < draft.rising.rates[1]
    }
  }
}

// A person works on the earliest winter that they can, and notes where ice can't be before asking
// where it must be.
fn next_reading(options: [List<Column>], readings: [Reading]) -> Reading? {
  claim if result is some(reading) {
    readings.has(reading) and insight(options, reading) is not none
  }

  claim if result is none {
    every reading in readings { insight(options, reading) is none }
  }

  for winter in Winter.all {
    for wanted in [Insight.full, Insight.stretched] {
      found = readings.first_where(it => it.winter == winter and insight(options, it) == wanted)
      if found is some(reading) { return reading }
    }
  }

  none
}

// Whether the sketch has only starts and rates that the options still allow.
spec fn keeps_up(sketch: Sketch, options: [List<Column>]) -> Bool {
  every at, draft in sketch.drafts {
    at < options.size
      and is_possible(options[at], draft, :hanging)
      and is_possible(options[at], draft, :rising)
  }
}

spec fn is_possible(choices: [Column], draft: Draft, side: Side) -> Bool {
  guess = draft.guess(side)
  (not asks_for_starts(draft.shaft)
      or any column in choices { column.spike(side).start == guess.start })
    and (not asks_for_rates(draft.shaft) or every rate in guess.rates {
      any column in choices { column.spike(side).rate == rate }
    })
}

fn first_finding(options: [List<Column>], sketch: Sketch) -> (Int, Side, Finding)? {
  claim if result is some((at, side, finding)) {
    0 <= at < sketch.drafts.size
      and at < options.size
      and finding.corrects(sketch.drafts[at], side)
      and every column in options[at] {
        if column.shaft == sketch.drafts[at].shaft { finding.is_true_of(column.spike(side)) }
      }
  }

  claim if result is none { keeps_up(sketch, options) }

  for at, draft in sketch.drafts {
    for side in Side.all {
      if compare(options[at], draft, side) is some(finding) { return (at, side, finding) }
    }
  }

  none
}

fn compare(choices: [Column], draft: Draft, side: Side) -> Finding? {
  claim if result is some(finding) {
    finding.corrects(draft, side) and every column in choices {
      if column.shaft == draft.shaft { finding.is_true_of(column.spike(side)) }
    }
  }

  claim if result is none { is_possible(choices, draft, side) }

  guess = draft.guess(side)
  starts = possible_starts(choices, side, draft.shaft.height)
  if asks_for_starts(draft.shaft) and not starts.has(guess.start) {
    return :starts(starts, Bound.of(starts, guess.start))
  }

  rates = all_rates.filter(rate => choices.any(column => column.spike(side).rate == rate))
  if asks_for_rates(draft.shaft) and guess.rates.any(rate => not rates.has(rate)) {
    return :rates(rates)
  }

  none
}

fn possible_starts(choices: [Column], side: Side, height: Length) -> List<Int> {
  claim every start: Int {
    result.has(start)
      == (start < height and any column in choices { column.spike(side).start == start })
  }

  claim are_ascending_lengths(result)

  var starts = List<Int>()
  for length in 1..height {
    if choices.any(column => column.spike(side).start == length) { starts.push(length) }
  }

  starts
}

// Whether a change to a guess keeps a right start, and, if the true rate was left, keeps that rate
// and brings back no other.
spec fn undoes_nothing(before: Guess, after: Guess, truth: Spike) -> Bool {
  (before.start != truth.start or after.start == truth.start)
    and if before.rates.has(truth.rate) {
      after.rates.has(truth.rate) and every rate in after.rates { before.rates.has(rate) }
    }
}

// Whether that's so of every spike in the sketch.
pub spec fn keeps_what_is_right(before: Sketch, after: Sketch, answer: [Column]) -> Bool {
  every at, truth in answer {
    every side: Side {
      undoes_nothing(before.drafts[at].guess(side), after.drafts[at].guess(side), truth.spike(side))
    }
  }
}

// Whether the spike gets just the rates that the correction names, if its true one had been crossed
// out.
pub spec fn Correction.restores_named_rates(
  self,
  before: Sketch,
  after: Sketch,
  answer: [Column],
) -> Bool {
  :rates(rates) = @finding else return true
  before.drafts[@column].guess(@side).rates.has(answer[@column].spike(@side).rate)
    or every rate: Rate {
      after.drafts[@column].guess(@side).rates.has(rate) == rates.has(rate)
    }
}

// Whether a change does no more than the correction says. It keeps to that column, and changes
// either starts or that one spike's rates, of which it crosses out none that are named.
pub spec fn Correction.changes_no_more(self, before: Sketch, after: Sketch) -> Bool {
  keeps_to_column = every at, draft in before.drafts { at == @column or after.drafts[at] == draft }
  keeps_to_column and every side: Side {
    was = before.drafts[@column].guess(side)
    now = after.drafts[@column].guess(side)
    match @finding {
      :starts(_, _) => now.rates == was.rates
      :rates(rates) => now.start == was.start
        and if side == @side {
          every rate in was.rates { now.rates.has(rate) == rates.has(rate) }
        } else {
          now.rates == was.rates
        }
    }
  }
}

// Brings the sketch into line with the correction, and keeps each true start and rate that the
// player had. It has to be the sketch that the correction was found for.
pub fn Correction.apply(self, puzzle: Puzzle, edit sketch: Sketch) {
  spec is_due = @is_for(puzzle, old sketch)
  claim if is_due {
    sketch.is_of(puzzle.surveys) and not @finding.corrects(sketch.drafts[@column], @side)
  }

  claim if is_due { keeps_what_is_right(old sketch, sketch, puzzle.answer) }
  claim if is_due { @restores_named_rates(old sketch, sketch, puzzle.answer) }
  claim if is_due { @changes_no_more(old sketch, sketch) }

  edit draft = sketch.drafts[@column]
  guess = copy draft.guess(@side)
  match @finding {
    // A spike is shortened if it can be, since that never pushes the other one.
    :starts(starts, _) =>
      draft.set_start(@side, starts.last_where(it => it < guess.start) else starts[0])
    :rates(rates) => {
      left = rates.filter(rate => guess.rates.has(rate))
      has_true_rate = left.has(puzzle.answer[@column].spike(@side).rate)
      draft.set_rates(@side, if has_true_rate { left } else { rates })
    }
  }
}
