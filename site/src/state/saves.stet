// What's kept in the browser's storage, which every tab shares.
import storage
import worker
import ../rules/cave { Cave }
import ../rules/ice { Column }
import ../rules/progress { Progress }
import ../rules/unfinished { Answers }
import ../rules/work { Work }
import ./moves

live progress_slot = storage.slot(
  "three-winters.progress",
  Progress {},
  from_text: Progress.parse,
  on.outside_change: moves.heed_other_tab(),
)

live last_cave_slot = storage.slot("three-winters.cave", "")

// The answers have a slot of their own, so that saving one can't race with another tab's move.
live answers_slot = storage.slot("three-winters.answers", Answers {}, shows_notice: false)

pub live progress = @progress_slot.value
pub live answers = @answers_slot.value

// The cave that was last opened or moved in, in any tab.
pub live last_cave = Cave.parse(@last_cave_slot.value)

pub fn set_last_cave(cave: Cave) { @last_cave_slot.set(cave.id()) }

pub fn record_work(cave: Cave, work: Work, is_solved: Bool) {
  @progress_slot.change(it => it.record(cave, work, is_solved))
}

// The list of unfinished caves goes by these answers, since generating many caves is slow.
pub fn record_answer(cave: Cave, answer: List<Column>) {
  if @answers.get(cave) != answer {
    @answers_slot.change(it => it.by_id[cave.id()] = copy answer)
  }
}

// A cave from an older save has to be generated again, which a worker does if there is one.
pub fn recover_answer(cave: Cave) {
  if @answers.get(cave) is not none { return }
  record_answer(cave, await worker.run(() => cave.puzzle().answer) else cave.puzzle().answer)
}
