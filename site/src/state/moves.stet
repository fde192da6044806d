// Every change to the player's work goes through here, and can be undone.
import extra/undo { History }
import ../rules/grip { nudge }
import ../rules/ice { Rate, Side }
import ../rules/work { Work }
import ./drags
import ./game
import ./hints
import ./saves
import ./time

var history = History<Work>.new()

pub live can_undo = @history.can_undo()
pub live can_redo = @history.can_redo()

// The work as this tab left it or found it, which is what its history, hint and drag are about.
var last_seen_work: Work? = none

pub fn nudge_tip(column: Int, side: Side, down: Int) {
  if game.pen is not none { return }
  var changed = game.saved_work
  nudge(edit changed.sketch.drafts[column], side, time.winter, down)
  make(changed)
}

pub fn toggle_rate(column: Int, side: Side, rate: Rate) {
  var changed = game.saved_work
  changed.sketch.drafts[column].toggle_rate(side, rate)
  make(changed)
}

pub fn clear() {
  make(Work.blank(game.puzzle.surveys))
  time.show(0)
}

// A move that changes nothing still ends a drag, but leaves nothing to undo.
pub fn make(take changed: Work) {
  drags.cancel()
  if changed == game.saved_work { return }
  @history.record(game.saved_work)
  replace_work(changed)
}

pub fn undo_last() {
  var earlier = copy game.saved_work
  if @history.undo(edit earlier) { replace_work(earlier) }
}

pub fn redo_last() {
  var later = copy game.saved_work
  if @history.redo(edit later) { replace_work(later) }
}

// A move, Undo and Redo all stop what was going on with the old work, and then save the new.
fn replace_work(changed: Work) {
  drags.cancel()
  time.pause()
  hints.put_away()

  has_won = changed.sketch.solves(game.puzzle)
  saves.record_work(game.cave, changed, has_won)
  @last_seen_work = changed
  if game.cave is :uncharted(_, _) { saves.record_answer(game.cave, game.puzzle.answer) }

  // Another tab may have been to another cave since this one was opened.
  if saves.last_cave != game.cave { saves.set_last_cave(game.cave) }
  if has_won { time.play_after_win() }
}

// Starts afresh from the work that's saved, which this tab's moves didn't lead to.
pub fn forget() {
  drags.cancel()
  @history.clear()
  hints.put_away()
  @last_seen_work = game.saved_work
}

// Undo would erase what another tab has done to this cave, but can't harm any other.
pub fn heed_other_tab() {
  if @last_seen_work != game.saved_work { forget() }
}
