import ./notes { Note }
import ./samples { ice_in, work_of }

// This cave's first column is a winter 2 pillar.
const sample = Cave.uncharted(:medium, 7)

// How the sketch stands without its cave's answer, and then with it.
fn standings(
  puzzle: Puzzle,
  sketch: Sketch,
  has_tick: Bool,
  written: [Note] = [],
) -> (Standing, Standing) {
  var progress = Progress {}, answers = Answers {}
  progress.record(sample, work_of(sketch, written: written), has_tick)
  answers.by_id[sample.id()] = puzzle.answer
  (judge_cave(progress, Answers {}, sample), judge_cave(progress, answers, sample))
}

test "most unfinished sketches are known without their answers, and the rest with them" {
  puzzle = sample.puzzle()
  blank = Sketch.blank(puzzle.surveys)
  solved = Sketch.of(puzzle.answer)
  var begun = copy blank, pillar_moved = copy blank, reopened = copy solved, spoiled = copy solved
  begun.drafts[1].toggle_rate(:rising, 1)
  pillar_moved.drafts[0].set_start(:hanging, 2)
  reopened.drafts[1].toggle_rate(:rising, 1)
  spoiled.drafts[1].set_rates(:rising, [1])

  expect standings(puzzle, begun, false) == (:unfinished, :unfinished)
  expect standings(puzzle, reopened, true) == (:unfinished, :unfinished)
  expect standings(puzzle, spoiled, false) == (:unfinished, :unfinished)
  expect standings(puzzle, spoiled, true) == (:in_doubt, :unfinished)
  expect standings(puzzle, pillar_moved, false) == (:in_doubt, :unfinished)
  expect standings(puzzle, blank, false) == (:in_doubt, :blank_or_solved)
  expect standings(puzzle, solved, true) == (:in_doubt, :blank_or_solved)
  expect standings(puzzle, solved, false) == (:unfinished, :blank_or_solved)

  // A sketch that has lost a column opens blank.
  begun.drafts.truncate(5)
  expect standings(puzzle, begun, false) == (:in_doubt, :blank_or_solved)
}

test "an answer that has lost its columns isn't used" {
  var answers = Answers {}
  answers.by_id[sample.id()] = []
  expect answers.get(sample) is none
}

test "a note makes a blank cave unfinished, but not a solved one" {
  puzzle = sample.puzzle()
  blank = Sketch.blank(puzzle.surveys)
  solved = Sketch.of(puzzle.answer)
  expect standings(puzzle, blank, false, written: [ice_in("C8", 1)]) == (:in_doubt, :unfinished)
  expect standings(puzzle, solved, true, written: [ice_in("C8", 1)])
    == (:in_doubt, :blank_or_solved)
}

test "notes that outlast a damaged sketch are still listed" {
  puzzle = sample.puzzle()
  var progress = Progress {}, answers = Answers {}
  progress.record(sample, work_of(Sketch.blank(puzzle.surveys), written: [ice_in("C8", 1)]), false)
  progress.sketches = Map()
  expect list_caves(progress, answers, :in_doubt) == [sample]
  answers.by_id[sample.id()] = puzzle.answer
  expect list_caves(progress, answers, :unfinished) == [sample]
}
