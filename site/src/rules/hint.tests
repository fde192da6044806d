import ./cave { Cave, Seed }
import ./generator { CaveSize }
import ./ice { Rate, Side, Spike, Winter }
import ./notes { Matter }
import ./samples { air_in, ice_in, work_of }
import ./sketch { Sketch }
import ./step { Outcome }

// A slow model of a column's step, which tries every pair of spikes against the notes and the tag.
fn column_gives(notes: Notes, at: Int, outcome: Outcome) -> Bool {
  (shaft, here) = (notes.shafts[at], notes.written.filter(note => note.column == at))
  for top in 1..shaft.height {
    for bottom in 1..=shaft.height - top {
      for rates in 0..9 {
        column = Column {
          shaft,
          hanging: Spike { start: top, rate: 1 + rates / 3 },
          rising: Spike { start: bottom, rate: 1 + rates % 3 },
        }

        is_possible = column.joins_in() == shaft.known_pillar
          or (shaft.known_pillar is none and column.joins_in() == :third)
        if is_possible and not outcome.fits(at, column) and here.all(note => note.fits(column)) {
          return false
        }
      }
    }
  }

  true
}

// Whether the conclusion is reached if each step may use all that's known, and not just what it
// cites.
fn gets_there(take known: Notes, steps: [Step]) -> Bool {
  for step in steps {
    match step.clue {
      :total(reading) => {
        row = List.filled_by(known.shafts.size, at => known.entry(at, reading.row, reading.winter))
        noted = row.count(it => it.matter() == :ice)
        if reading.total != noted and reading.total != noted + row.count(it => it == :blank) {
          continue
        }

        for note in step.settles() { known.write(note) }
      }
      :column(at, _) => {
        if step.outcome is :conclusion(_) { return column_gives(known, at, step.outcome) }
        for note in step.settles() {
          if column_gives(known, at, :cells([note])) { known.write(note) }
        }
      }
    }
  }

  false
}

// Follows hints to the end. A player who keeps no notes gets the longest arguments.
fn follow_hints(puzzle: Puzzle, take work: Work, keeps_notes: Bool) {
  for _ in 0..1000 {
    hint = find_hint(puzzle, work) else break
    wrong = work.notes.written.count(note => not note.is_true_of(puzzle.answer))
    expect (hint is :wrong_note(_)) == (wrong > 0)
    if hint is :argued(correction, steps) {
      expect correction == find_correction(puzzle, work.sketch)
      expect gets_there(work.notes, steps)
      expect gets_there(work.notes, steps[steps.size - 1..]) == (steps.size == 1)
      for at in 0..steps.size {
        expect not gets_there(work.notes, steps[..at] + steps[at + 1..])
      }
    }

    hint.apply(puzzle, edit work)
    expect work.notes.written.count(note => not note.is_true_of(puzzle.answer)) == max(wrong - 1, 0)
    if not keeps_notes { work = work_of(work.sketch) }
  }

  expect work.sketch.solves(puzzle)
}

test "hints alone reach the answer, with no false note and no step to spare" {
  set_time_limit(120s)
  id = each(
    "1",
    "2",
    "3",
    "4",
    "5",
    "6",
    "7",
    "8",
    "9",
    "10",
    "11",
    "12",
    "small-7",
    "medium-8",
    "large-512",
  )
  puzzle = Cave.parse(id)?.puzzle() else panic("it's no cave")
  follow_hints(puzzle, Work.blank(puzzle.surveys), each(true, false))
}

type Move = tip(Side, Winter, u8) | cross_out(Side, Rate) | note(Winter, u8, Matter)
type Moves = List<(u8, Move)> where it.size <= 60

test "hints finish a new cave from any board" (size: CaveSize, seed: Seed, moves: Moves) {
  set_time_limit(120s)
  puzzle = Cave.uncharted(size, seed).puzzle()
  var work = Work.blank(puzzle.surveys)
  for (at, move) in moves {
    column = at % puzzle.answer.size
    match move {
      :tip(side, winter, length) => work.sketch.drafts[column].move_tip(side, winter, length % 20)
      :cross_out(side, rate) => work.sketch.drafts[column].toggle_rate(side, rate)
      :note(winter, row, matter) => work.notes.write(Note { column, row: row % 18, winter, matter })
    }
  }

  follow_hints(puzzle, work, true)
}

test "a false note is all that a hint speaks of, unless the cave is solved" {
  puzzle = Cave.charted(1).puzzle()
  blank = Sketch.blank(puzzle.surveys)
  var work = work_of(blank, written: [air_in("B6", 1), ice_in("B5", 1)])
  expect find_hint(puzzle, work) == :wrong_note(ice_in("B5", 1))
  while find_correction(puzzle, work.sketch) is some(it) { it.apply(puzzle, edit work.sketch) }
  expect find_hint(puzzle, work) is none
}
