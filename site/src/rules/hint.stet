// Finds the first step of the solver's reasoning that the player's sketch hasn't caught up with.
import ./deduction { Insight, first_options, insight, narrow }
import ./draft { Draft }
import ./ice { Column, Rate, Side, Winter, all_rates }
import ./options { must_have_ice }
import ./puzzle { Puzzle }
import ./sketch { Sketch }
import ./surveys { Reading, asks_for_rates, asks_for_starts }

// `icy` lists the columns that turn out to have ice in the row.
pub type Reason = pillar(Winter) | row(reading: Reading, seen: Insight, icy: List<Int>)

pub fn Reason.winter(self) -> Winter {
  match self {
    :pillar(winter) => winter
    :row(reading, _, _) => reading.winter
  }
}

// The values that are still possible for a spike, in order. The sketch has one that isn't.
pub type Finding = starts(List<Int>) | rates(List<Rate>)

pub data Hint { reason: Reason, column: Int, side: Side, finding: Finding }

// This is none only if the sketch is right.
pub fn find_hint(puzzle: Puzzle, sketch: Sketch) -> Hint? {
  var options = first_options(puzzle.surveys)
  if first_finding(options, sketch) is some((column, side, finding)) {
    winter = sketch.drafts[column].shaft.known_pillar else panic("only a pillar rules anything out")
    return Hint { reason: :pillar(winter), column, side, finding }
  }

  loop {
    (reading, seen) = try next_step(options, puzzle.surveys.readings)
    _ = narrow(edit options, reading)
    if first_finding(options, sketch) is some((column, side, finding)) {
      reason = Reason.row(reading, seen, icy_columns(options, reading))
      return Hint { reason, column, side, finding }
    }
  }
}

// A person works on the earliest winter that they can, and notes where ice can't be before asking
// where it must be. In that order, the row that a hint names is one that explains it.
fn next_step(options: [List<Column>], readings: [Reading]) -> (Reading, Insight)? {
  for winter in Winter.all {
    for wanted in [Insight.full, Insight.stretched] {
      found = readings.first_where(it => it.winter == winter and insight(options, it) == wanted)
      if found is some(reading) { return (reading, wanted) }
    }
  }

  none
}

fn icy_columns(options: [List<Column>], reading: Reading) -> List<Int> {
  List
    .filled_by(options.size, at => at)
    .filter(at => must_have_ice(options[at], reading.winter, reading.row))
}

fn first_finding(options: [List<Column>], sketch: Sketch) -> (Int, Side, Finding)? {
  for at, draft in sketch.drafts {
    for side in Side.all {
      if compare(options[at], draft, side) is some(finding) { return (at, side, finding) }
    }
  }

  none
}

fn compare(choices: [Column], draft: Draft, side: Side) -> Finding? {
  guess = draft.guess(side)
  starts = List
    .filled_by(draft.shaft.height, length => length)
    .filter(length => choices.any(column => column.spike(side).start == length))
  if asks_for_starts(draft.shaft) and not starts.has(guess.start) { return :starts(starts) }

  rates = all_rates.filter(rate => choices.any(column => column.spike(side).rate == rate))
  if asks_for_rates(draft.shaft) and guess.rates.any(rate => not rates.has(rate)) {
    return :rates(rates)
  }

  none
}

// Brings the sketch into line with the hint, and undoes nothing that the player had right.
pub fn Hint.apply(self, puzzle: Puzzle, edit sketch: Sketch) {
  edit draft = sketch.drafts[@column]
  guess = copy draft.guess(@side)
  match @finding {
    // A spike is shortened if it can be, since that never pushes the other one.
    :starts(starts) =>
      draft.set_start(@side, starts.last_where(it => it < guess.start) else starts[0])
    :rates(rates) => {
      left = rates.filter(rate => guess.rates.has(rate))
      has_true_rate = left.has(puzzle.answer[@column].spike(@side).rate)
      draft.set_rates(@side, if has_true_rate { left } else { rates })
    }
  }
}
