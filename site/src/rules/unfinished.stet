// Which uncharted caves are unfinished. Generating hundreds takes seconds, so this goes by the
// answers that are at hand, and otherwise by what a saved sketch shows by itself.
import json { Json }
import ./cave { Cave }
import ./ice { Column, all_rates, max_rate }
import ./progress { Progress, SavedDraft }
import ./puzzle { Puzzle, answers_alike }
import ./sketch { Sketch, is_right }
import ./surveys { Surveys }
import ./work { Work }

// The answers to caves that have been generated, by id. Any that's lost is just generated again.
pub data Answers { by_id: Map<Text, List<Column>> = Map() }
Answers is Json

pub fn Answers.get(self, cave: Cave) -> read List<Column>? {
  answer = try @by_id.get(cave.id())
  if answer.size == cave.column_count() { answer } else { none }
}

// A sketch is `in_doubt` if it would take its cave's answer to tell.
pub type Standing = unfinished | blank_or_solved | in_doubt

pub fn judge_cave(progress: Progress, answers: Answers, cave: Cave) -> Standing {
  claim if result == :in_doubt { answers.get(cave) is none }

  // Given the answer, the standing is exact. Without it, no unfinished work is passed over, and
  // the only other that can be taken for one is a solved sketch that has lost its tick.
  claim every puzzle: Puzzle {
    every work: Work {
      is_solved = is_right(work.sketch, puzzle.answer)
      is_begun = work.sketch != Sketch.blank(puzzle.surveys) or work.notes.written.size > 0
      is_unfinished = is_begun and not is_solved
      if work.is_of(puzzle.surveys) and progress.holds(cave, work) {
        if answers.get(cave) is some(answer) {
          if answer == puzzle.answer { (result == :unfinished) == is_unfinished }
        } else {
          result == :in_doubt
            or (result == :unfinished
              and (is_unfinished or (is_solved and not progress.has_solved(cave))))
        }
      }
    }
  }

  if answers.get(cave) is some(answer) {
    surveys = Surveys.of(answer)
    work = progress.work(cave, surveys)
    is_over = work == Work.blank(surveys) or has_found(work.sketch, answer)
    return if is_over { :blank_or_solved } else { :unfinished }
  }

  saved = progress.sketches.get(cave.id()) else {
    return if progress.notes.has(cave.id()) { :in_doubt } else { :blank_or_solved }
  }

  may_be_blank = saved.size != cave.column_count() or saved.all(it => may_be_untouched(it))
  may_be_solved = progress.has_solved(cave)
    and saved.all(it => it.hanging.is_settled() and it.rising.is_settled())
  if may_be_blank or may_be_solved { :in_doubt } else { :unfinished }
}

// This is `Sketch.solves` without a Puzzle, which is too slow to make for each cave in a list.
fn has_found(sketch: Sketch, answer: [Column]) -> Bool {
  require sketch.drafts.size == answer.size
  claim if every at, draft in sketch.drafts { draft.shaft == answer[at].shaft } {
    result == is_right(sketch, answer)
  }

  for at, draft in sketch.drafts {
    if not draft.is_settled() or not answers_alike(answer[at], draft.slowest()) { return false }
  }

  true
}

// An early pillar is held at the top rate, and its starts depend on its shaft.
fn may_be_untouched(draft: SavedDraft) -> Bool {
  guesses = [draft.hanging, draft.rising]
  guesses.all(it => it.rates == [max_rate])
    or guesses.all(it => it.start == 1 and it.rates == all_rates)
}

// The uncharted caves that stand so, from the one that was last moved in.
pub fn list_caves(progress: Progress, answers: Answers, standing: Standing) -> List<Cave> {
  progress.uncharted().filter(cave => judge_cave(progress, answers, cave) == standing)
}
