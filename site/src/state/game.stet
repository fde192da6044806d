// The cave that's being played, and what the player has made of it.
import extra/undo { History }
import ../rules/grip { Grip, nudge }
import ../rules/ice { Rate, Side }
import ../rules/notes { Matter }
import ../rules/stroke { Point, Stroke }
import ../rules/work { Work }
import ./hints
import ./links
import ./saves
import ./time

pub live cave = links.open_cave
pub live puzzle = @cave.puzzle()

pub live saved_work = saves.progress.work(@cave, @puzzle.surveys)
pub live is_blank = @saved_work == Work.blank(@puzzle.surveys)
pub var history = History<Work>.new()

// The work as this tab last knew it, which is what its history, hint and drag are about.
var known: Work? = none

// A drag is only a preview until it's let go, so one that's interrupted changes nothing.
data Drag { pointer: Int, held: Held }
type Held = tip(column: Int, grip: Grip, depth: F64) | pen(Stroke)

var drag: Drag? = none

live drawn = if @drag is some(drag) { preview(@saved_work, drag.held) } else { @saved_work }

pub live sketch = @drawn.sketch
pub live notes = @drawn.notes

// With no pen, a press moves a tip.
pub var pen: Matter? = none

pub live is_solved = @saved_work.sketch.solves(@puzzle)

task enter_cave {
  restart on @cave

  saves.set_last_cave(@cave)
  forget_moves()
  time.show(0)
}

fn forget_moves() {
  cancel_drag()
  @history.clear()
  hints.put_away()
  @known = @saved_work
}

// Undo would erase what another tab has done to this cave, but can't harm any other.
pub fn heed_other_tab() {
  if @known != @saved_work { forget_moves() }
}

fn preview(take work: Work, held: Held) -> Work {
  match held {
    :tip(column, grip, depth) => grip.pull(edit work.sketch.drafts[column], depth)
    :pen(stroke) => work.notes = stroke.notes
  }

  work
}

pub fn start_drag(pointer: Int, column: Int, depth: F64) {
  if @drag is not none or @is_solved or @pen is not none { return }
  grip = Grip.at(@saved_work.sketch.drafts[column], time.winter, depth) else return
  @drag = Drag { pointer, held: :tip(column, grip, depth) }
}

pub fn move_drag(pointer: Int, depth: F64) {
  if @drag?.pointer == pointer and @drag?.held is some(:tip(column, grip, _)) {
    @drag = Drag { pointer, held: :tip(column, grip, depth) }
  }
}

pub fn start_stroke(pointer: Int, point: Point) {
  if @drag is not none or @is_solved { return }
  stroke = Stroke.begin(@saved_work.notes, time.winter, @pen else return, point) else return
  @drag = Drag { pointer, held: :pen(stroke) }
}

pub fn move_stroke(pointer: Int, point: Point) {
  lengthen_stroke(pointer, (edit stroke) => stroke.extend(point))
}

pub fn jump_stroke(pointer: Int, column: Int, row: Int) {
  lengthen_stroke(pointer, (edit stroke) => stroke.jump(column, row))
}

fn lengthen_stroke(pointer: Int, change: fn(edit Stroke)) {
  if @drag?.pointer == pointer and @drag?.held is some(:pen(stroke)) {
    var longer = stroke
    change(edit longer)
    @drag = Drag { pointer, held: :pen(longer) }
  }
}

pub fn finish_drag(pointer: Int) {
  if @drag?.pointer == pointer { commit(@drawn) }
}

pub fn cancel_drag() { @drag = none }

// A button that's let go in another window may never be reported.
task drop_drag_on_leaving {
  loop {
    await Window.wait_for(["blur"])
    cancel_drag()
  }
}

pub fn nudge_tip(column: Int, side: Side, down: Int) {
  if @pen is not none { return }
  var changed = @saved_work
  nudge(edit changed.sketch.drafts[column], side, time.winter, down)
  commit(changed)
}

pub fn toggle_rate(column: Int, side: Side, rate: Rate) {
  var changed = @saved_work
  changed.sketch.drafts[column].toggle_rate(side, rate)
  commit(changed)
}

pub fn choose_pen(chosen: Matter?) {
  cancel_drag()
  @pen = chosen
}

pub fn start_over() {
  commit(Work.blank(@puzzle.surveys))
  time.show(0)
}

pub fn undo_move() {
  var earlier = copy @saved_work
  if @history.undo(edit earlier) { save(earlier) }
}

pub fn redo_move() {
  var later = copy @saved_work
  if @history.redo(edit later) { save(later) }
}

pub fn commit(take changed: Work) {
  cancel_drag()
  if changed == @saved_work { return }
  @history.record(@saved_work)
  save(changed)
}

fn save(changed: Work) {
  cancel_drag()
  time.pause()
  hints.put_away()
  has_won = changed.sketch.solves(@puzzle)
  saves.record_work(@cave, changed, has_won)
  @known = changed
  if @cave is :uncharted(_, _) { saves.record_answer(@cave, @puzzle.answer) }

  // Another tab may have been to another cave since this one was opened.
  if saves.last_cave != @cave { saves.set_last_cave(@cave) }
  if has_won { time.play_after_win() }
}
