// The player's sketch of the whole cave, and how it compares with the surveys.
import ./draft { Draft }
import ./ice { Column, Winter }
import ./options { can_hold, can_pick, tally, tally_bounds, tally_is_tight }
import ./puzzle { Puzzle, answers_alike }
import ./surveys { Reading, Surveys, fits, joins_as_known, suits }

pub data Sketch { drafts: List<Draft> }

// Whether the sketch has a draft for each of the cave's shafts.
pub spec fn Sketch.is_of(self, surveys: Surveys) -> Bool {
  @drafts.size == surveys.shafts.size
    and every at, draft in @drafts { draft.shaft == surveys.shafts[at] }
}

pub fn Sketch.blank(surveys: Surveys) -> Sketch {
  claim result.is_of(surveys)

  Sketch { drafts: surveys.shafts.map(shaft => Draft.blank(shaft)) }
}

// The sketch in which every start and rate is settled as this cavern has it.
pub fn Sketch.of(cavern: [Column]) -> Sketch { Sketch { drafts: cavern.map(it => Draft.of(it)) } }

pub fn Sketch.options(self) -> List<List<Column>> {
  // Rows are judged by just the caverns that the sketch allows, and there's always one.
  claim every cavern: List<Column> {
    can_pick(result, cavern)
      == (cavern.size == @drafts.size and every at, draft in @drafts { draft.allows(cavern[at]) })
  }

  claim every choices in result { choices.size > 0 }

  @drafts.map(draft => draft.choices())
}

// How a row of the sketch stands against its total. It's `open` while that depends on rates that
// are still undecided, and otherwise `short` or `over` by so many cells, even at the best rates.
pub type Verdict = matched | open | short(Int) | over(Int)

pub fn judge_row(options: [List<Column>], reading: Reading) -> Verdict {
  // The verdict holds whichever of the remaining rates the player goes on to pick.
  claim every cavern: List<Column> {
    ice = cavern.count(column => column.has_ice(reading.winter, reading.row))
    if can_pick(options, cavern) {
      match result {
        :matched => ice == reading.total
        :open => true
        :short(cells) => cells > 0 and ice <= reading.total - cells
        :over(cells) => cells > 0 and ice >= reading.total + cells
      }
    }
  }

  // And it says all that can be said. Some pick is off by just the amount that's given, and an
  // open row can still come out either right or wrong.
  claim if every choices in options { choices.size > 0 } {
    Reading { winter, row, total } = reading
    match result {
      :matched => can_hold(options, winter, row, total)
      :open => can_hold(options, winter, row, total)
        and (can_hold(options, winter, row, total - 1) or can_hold(options, winter, row, total + 1))
      :short(cells) => can_hold(options, winter, row, total - cells)
      :over(cells) => can_hold(options, winter, row, total + cells)
    }
  }

  counted = tally(options, reading.winter, reading.row)
  proof tally_is_tight(options, reading.winter, reading.row)
  if counted.most < reading.total { return :short(reading.total - counted.most) }
  if counted.least > reading.total { return :over(counted.least - reading.total) }
  if counted.least == counted.most { :matched } else { :open }
}

// How a draft stands against what's known of its pillar.
pub type PillarVerdict = kept | open | broken

pub fn judge_pillar(draft: Draft) -> PillarVerdict {
  // The warning shows just when none of the remaining rates would join the pillar in its winter.
  claim (result == :broken) == every column: Column {
    if draft.allows(column) { not joins_as_known(column) }
  }

  claim (result == :kept) == every column: Column {
    if draft.allows(column) { joins_as_known(column) }
  }

  choices = draft.choices()
  suited = choices.count(column => suits(draft.shaft, column))
  if suited == choices.size { :kept } else if suited > 0 { :open } else { :broken }
}

pub fn Sketch.solves(self, puzzle: Puzzle) -> Bool {
  // A right answer always wins, and nothing else does.
  claim result == is_right(self, puzzle.answer)

  if not @drafts.all(draft => draft.is_settled()) { return false }
  cavern = @drafts.map(draft => draft.slowest())
  proof right_sketch_fits(self, puzzle, cavern)
  puzzle.surveys.allow(cavern)
}

// What isn't asked for is held at values that fill the pillar, so a right sketch has the answer's
// ice.
proof fn right_sketch_fits(sketch: Sketch, puzzle: Puzzle, cavern: [Column]) {
  require cavern.size == sketch.drafts.size,
    every at, draft in sketch.drafts { cavern[at] == draft.slowest() }

  claim if is_right(sketch, puzzle.answer) { fits(puzzle.surveys, cavern) }

  if is_right(sketch, puzzle.answer) {
    // Each column keeps its tag, and has the answer's ice.
    prove every at, truth in puzzle.answer {
      suits(truth.shaft, cavern[at]) and has_same_ice(cavern[at], truth)
    } by {
      right_draft_has_same_ice(sketch.drafts[at], truth)
    }

    // Columns with the same ice give the same totals.
    prove every reading in puzzle.surveys.readings {
      cavern.count(it => it.has_ice(reading.winter, reading.row)) == reading.total
    } by {
      same_ice_has_same_total(cavern, puzzle.answer, reading.winter, reading.row)
    }
  }
}

spec fn has_same_ice(a: Column, b: Column) -> Bool {
  every winter: Winter {
    every row: Int { a.has_ice(winter, row) == b.has_ice(winter, row) }
  }
}

proof fn right_draft_has_same_ice(draft: Draft, truth: Column) {
  require suits(draft.shaft, truth), answers_alike(truth, draft.slowest())

  claim suits(draft.shaft, draft.slowest()) and has_same_ice(draft.slowest(), truth)
}

proof fn same_ice_has_same_total(a: [Column], b: [Column], winter: Winter, row: Int) {
  require a.size == b.size, every at in 0..a.size { has_same_ice(a[at], b[at]) }

  claim a.count(it => it.has_ice(winter, row)) == b.count(it => it.has_ice(winter, row))
}

pub spec fn is_right(sketch: Sketch, answer: [Column]) -> Bool {
  sketch.drafts.size == answer.size and every at, draft in sketch.drafts {
    draft.shaft == answer[at].shaft
      and draft.is_settled()
      and answers_alike(answer[at], draft.slowest())
  }
}
