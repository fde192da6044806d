// A hint points out a false note if there is one, and otherwise argues for a correction.
import ./argument { argue }
import ./correction { Correction, find_correction, keeps_what_is_right }
import ./ice { Column }
import ./notes { Note, Notes, has_place }
import ./puzzle { Puzzle }
import ./sketch { is_right }
import ./step { Step }
import ./surveys { Surveys }
import ./work { Work }

pub type Hint = wrong_note(Note) | argued(correction: Correction, steps: List<Step>)

spec fn are_true(notes: [Note], cavern: [Column]) -> Bool {
  every note in notes { note.is_true_of(cavern) }
}

// Whether one step of an argument is all that it has to be.
spec fn holds_up(surveys: Surveys, board: [Note], steps: [Step], at: Int) -> Bool {
  step = steps[at]
  cites_what_is_known = every note in step.uses {
    board.has(note) or any earlier in 0..at { steps[earlier].settles().has(note) }
  }

  is_news = every note in step.settles() {
    has_place(surveys.shafts, note)
      and not is_noted(board, note)
      and every earlier in 0..at { not is_noted(steps[earlier].settles(), note) }
  }

  is_used = step.settles().size > 0 and every note in step.settles() {
    any later in at + 1..steps.size { steps[later].uses.has(note) }
  }

  step.follows(surveys.shafts)
    and step.keeps_to_one_clue(surveys)
    and cites_what_is_known
    and is_news
    and (is_used or at == steps.size - 1)
}

fn is_noted(notes: [Note], note: Note) -> Bool {
  notes.any(other => other.reaches(note.column, note.row, note.winter))
}

fn passes_check(surveys: Surveys, board: [Note], steps: [Step], at: Int) -> Bool {
  require 0 <= at < steps.size
  claim if result { holds_up(surveys, board, steps, at) }

  (earlier, step, later) = (steps[..at], steps[at], steps[at + 1..])
  for note in step.uses {
    if not board.has(note) and not earlier.any(it => it.settles().has(note)) { return false }
  }

  for note in step.settles() {
    if not has_place(surveys.shafts, note) or is_noted(board, note) { return false }
    if earlier.any(it => is_noted(it.settles(), note)) { return false }
    if not later.any(it => it.uses.has(note)) { return false }
  }

  step.is_sound(surveys.shafts)
    and step.keeps_to_one_clue(surveys)
    and (step.settles().size > 0 or later.is_empty())
}

spec fn Hint.is_for(self, puzzle: Puzzle, work: Work) -> Bool {
  board = work.notes.written
  work.is_of(puzzle.surveys) and match self {
    :wrong_note(note) => board.has(note) and not note.is_true_of(puzzle.answer)
    :argued(correction, steps) => are_true(board, puzzle.answer)
      and correction.is_for(puzzle, work.sketch)
      and steps.size > 0
      and steps[steps.size - 1].outcome == :conclusion(correction)
      and every at in 0..steps.size { holds_up(puzzle.surveys, board, steps, at) }
  }
}

pub fn find_hint(puzzle: Puzzle, work: Work) -> Hint? {
  // There's a hint for as long as the cave is unsolved, whatever the notes say.
  claim if work.is_of(puzzle.surveys) { (result is none) == is_right(work.sketch, puzzle.answer) }
  claim if work.is_of(puzzle.surveys) and result is some(hint) { hint.is_for(puzzle, work) }

  correction = try find_correction(puzzle, work.sketch)
  if work.notes.written.first_where(it => not it.is_true_of(puzzle.answer)) is some(note) {
    return :wrong_note(note)
  }

  steps = argue(puzzle.surveys, work.notes, correction)
  if steps.last()?.outcome != :conclusion(correction) { panic("the argument has no conclusion") }
  for at in 0..steps.size {
    if not passes_check(puzzle.surveys, work.notes.written, steps, at) {
      panic("a step of the argument doesn't hold up")
    }
  }

  :argued(correction, steps)
}

// Sound steps from true notes can only settle what's true.
proof fn steps_are_true(puzzle: Puzzle, board: [Note], steps: [Step], count: Int) {
  require are_true(board, puzzle.answer), 0 <= count <= steps.size
  require every at in 0..steps.size { holds_up(puzzle.surveys, board, steps, at) }

  claim every at in 0..count { are_true(steps[at].settles(), puzzle.answer) }

  if count > 0 {
    steps_are_true(puzzle, board, steps, count - 1)
    prove steps[count - 1].is_heeded_by(puzzle.surveys.shafts, puzzle.answer)
  }
}

// Makes the hint's move. It has to be the work that the hint was found for.
pub fn Hint.apply(self, puzzle: Puzzle, edit work: Work) {
  // It rubs out just the false note and moves no tip, or else it adds just the argument's notes and
  // makes the correction.
  spec is_due = @is_for(puzzle, old work)
  spec before = (old work).notes.written
  claim if is_due and self is :wrong_note(wrong) {
    work.sketch == (old work).sketch and every note: Note {
      work.notes.written.has(note) == (before.has(note) and note != wrong)
    }
  }

  claim if is_due and self is :argued(correction, steps) {
    not correction.finding.corrects(work.sketch.drafts[correction.column], correction.side)
      and every note: Note {
        work.notes.written.has(note)
          == (before.has(note) or any step in steps { step.settles().has(note) })
      }
  }

  // The whole move, and not just the correction in it, spares the rest of the player's sketch.
  claim if is_due {
    work.sketch.is_of(puzzle.surveys)
      and keeps_what_is_right((old work).sketch, work.sketch, puzzle.answer)
  }

  claim if is_due and self is :argued(correction, _) {
    correction.restores_named_rates((old work).sketch, work.sketch, puzzle.answer)
      and correction.changes_no_more((old work).sketch, work.sketch)
  }

  // It never writes a false note.
  claim if is_due {
    every note in work.notes.written { before.has(note) or note.is_true_of(puzzle.answer) }
  }

  match self {
    :wrong_note(note) => work.notes.rub_out(note)
    :argued(correction, steps) => {
      proof if is_due { steps_are_true(puzzle, before, steps, steps.size) }
      write_all(edit work.notes, steps.flat_map(step => step.settles()))
      correction.apply(puzzle, edit work.sketch)
    }
  }
}

fn write_all(edit notes: Notes, news: [Note]) {
  // Notes that are true of one cavern can't rub each other out.
  claim every cavern: List<Column> {
    if are_true((old notes).written, cavern)
        and are_true(news, cavern)
        and every note in news { has_place((old notes).shafts, note) } {
      every note: Note {
        notes.written.has(note) == ((old notes).written.has(note) or news.has(note))
      }
    }
  }

  for note in news { notes.write(note) }
}
