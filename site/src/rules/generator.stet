// Makes new caves. It only proposes them, and `Puzzle.of` decides whether one is fair.
import random { Rng }
import ./deduction { deduce }
import ./ice { Column, Shaft, Spike, Winter, max_rate }
import ./puzzle { Puzzle, answers_alike }
import ./surveys { Surveys, suits }

const min_height = 6
const max_start = 4

// A search that hasn't ended after this many changes is begun again.
const max_changes = 300

// `pillars` has an item for each column, which says when it's known to join.
pub data Plan { rows: Int, pillars: List<Winter?> }

pub table CaveSize | label: Str | plan: Plan {
  small            | "Small"    | Plan { rows: 13, pillars: [:third, none, none, none] }
  medium           | "Medium"   | Plan { rows: 16, pillars: [:second, :third, none, none, none, none] }
  large            | "Large"    | Plan { rows: 18, pillars: [:first, :second, :third, none, none, none, none, none] }
}

// The same plan and seed always give the same cave.
pub fn generate(plan: Plan, seed: Int) -> Puzzle {
  var rng = random.new(seed)
  loop {
    cavern = search(edit rng, plan)
    if Puzzle.of(arrange(edit rng, cavern)) is some(puzzle) { return puzzle }
  }
}

// Few random caverns have just one answer. So this replaces a column at a time, and keeps each
// change that leaves the solver in no more doubt than before.
fn search(edit rng: Rng, plan: Plan) -> List<Column> {
  var cavern = plan.pillars.map(pillar => random_column(edit rng, plan.rows, pillar))
  var least_doubt = doubt(cavern)
  for _ in 0..max_changes {
    if least_doubt == 0.0 { break }
    at = rng.below(cavern.size)
    replaced = replace(edit cavern[at], random_column(edit rng, plan.rows, plan.pillars[at]))
    new_doubt = doubt(cavern)
    if new_doubt <= least_doubt { least_doubt = new_doubt } else { cavern[at] = replaced }
  }

  cavern
}

// Grows with the number of wrong answers that deduction leaves, and is 0 if it leaves none. Square
// roots stop one wide-open column from drowning out the others, and are the same in every browser.
fn doubt(cavern: [Column]) -> F64 {
  var total = 0.0
  for at, choices in deduce(Surveys.of(cavern)) {
    total += F64(choices.count(option => not answers_alike(cavern[at], option))).sqrt()
  }

  total
}

fn random_column(edit rng: Rng, rows: Int, known_pillar: Winter?) -> Column {
  deepest_rock = rows * 2 / 5
  loop {
    top = rng.below(deepest_rock + 1)
    height = rows - top - rng.below(deepest_rock + 1)
    (hanging, rising) = (random_spike(edit rng), random_spike(edit rng))
    if height < min_height or hanging.start + rising.start > height { continue }

    column = Column { shaft: Shaft { top, height, known_pillar }, hanging, rising }
    if known_pillar is none and not may_go_unnoted(edit rng, column) { continue }
    if suits(column.shaft, column) { return column }
  }
}

// An early pillar hides its rates, so it has to be known. A late one is an occasional surprise.
fn may_go_unnoted(edit rng: Rng, column: Column) -> Bool {
  not column.is_pillar(:second) and (not column.is_pillar(:third) or rng.below(5) == 0)
}

fn random_spike(edit rng: Rng) -> Spike {
  Spike { start: 1 + rng.below(max_start), rate: 1 + rng.below(max_rate) }
}

// The order of the columns changes no total, so they're put in one that looks like a cave, with the
// highest roof among them. The cave is also raised, so that it has no rows of solid rock on top.
fn arrange(edit rng: Rng, cavern: [Column]) -> List<Column> {
  by_roof = cavern.sorted_by(column => column.shaft.top)
  highest = by_roof[0].shaft.top
  var arranged = List<Column>()
  for column in by_roof {
    raised = Column { ..column, shaft: Shaft { ..column.shaft, top: column.shaft.top - highest } }
    arranged.insert(if rng.below(2) == 0 { 0 } else { arranged.size }, raised)
  }

  arranged
}
