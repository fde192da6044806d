// The cave that's being played, and what the player has made of it.
import extra/undo { History }
import ../rules/cave { Cave }
import ../rules/correction { Correction }
import ../rules/grip { Grip, nudge }
import ../rules/hint { Hint, find_hint }
import ../rules/ice { Rate, Side, Tick, Winter, last_tick, ticks_per_winter }
import ../rules/notes { Matter, Note }
import ../rules/reasoning { winter_of }
import ../rules/step { Step }
import ../rules/stroke { Point, Stroke }
import ../rules/work { Work }
import ./links
import ./saves

pub live cave = links.open_cave
pub live puzzle = @cave.puzzle()

live kept = saves.progress.work(@cave, @puzzle.surveys)
pub live is_blank = @kept == Work.blank(@puzzle.surveys)
pub var history = History<Work>.new()

// The work as this tab last knew it, which is what its history, hint and drag are about.
var known: Work? = none

// A drag is only a preview until it's let go, so one that's interrupted changes nothing.
data Drag { pointer: Int, held: Held }
type Held = tip(column: Int, grip: Grip, depth: F64) | pen(Stroke)

var drag: Drag? = none

live drawn = if @drag is some(drag) { preview(@kept, drag.held) } else { @kept }

pub live sketch = @drawn.sketch
pub live notes = @drawn.notes

// With no pen, a press moves a tip.
pub var pen: Matter? = none

pub live is_solved = @kept.sketch.solves(@puzzle)

// A hint is about one sketch and its notes, so any change to them puts it away.
var hinted: (Cave, Hint)? = none

// Its cells may not exist in the next cave, which is drawn before the hint is put away.
pub live hint: Hint? = if @hinted is some((place, found)) and place == @cave { found } else { none }

pub var steps_walked = 0

pub live correction: Correction? = if @hint is some(:argued(made, _)) { made } else { none }
pub live step: Step? = if @hint is some(:argued(_, steps)) { steps[@steps_walked] } else { none }

// The notes that the open step uses, and those that it settles or the hint points out.
pub live used: List<Note> = @step?.uses else []

pub live settled: List<Note> = if @hint is some(:wrong_note(note)) {
  [note]
} else {
  @step?.settles() else []
}

var time: Tick = 0

// Only a solved cave shows the time between surveys.
pub live tick: Tick = if @is_solved { @time } else { @time - @time % ticks_per_winter }

// The latest survey that has been made by the time that's showing.
pub live winter = Winter.all[@tick / ticks_per_winter]

task enter_cave {
  restart on @cave

  saves.set_last_cave(@cave)
  forget_moves()
  show_time(0)
}

fn forget_moves() {
  cancel_drag()
  @history.clear()
  @hinted = none
  @known = @kept
}

// Undo would erase what another tab has done to this cave, but can't harm any other.
pub fn heed_other_tab() {
  if @known != @kept { forget_moves() }
}

pub fn show_time(moment: Tick) {
  cancel_drag()
  grow.stop()
  @time = moment
}

// Plays the winters through, and lingers at the start and at each survey.
pub action grow(from: Tick) {
  restart if running

  @time = from
  while @time < last_tick {
    await sleep(if @time % ticks_per_winter == 0 { 800ms } else { 250ms })

    // Another tab may have opened the cave again.
    if not @is_solved { return }
    @time += 1
  }
}

pub fn toggle_growth() {
  if grow.running {
    grow.stop()
  } else {
    grow(if @time == last_tick { 0 } else { @time })
  }
}

fn preview(take work: Work, held: Held) -> Work {
  match held {
    :tip(column, grip, depth) => grip.pull(edit work.sketch.drafts[column], depth)
    :pen(stroke) => work.notes = stroke.notes
  }

  work
}

pub fn start_drag(pointer: Int, column: Int, depth: F64) {
  if @drag is not none or @is_solved or @pen is not none { return }
  grip = Grip.at(@kept.sketch.drafts[column], @winter, depth) else return
  @drag = Drag { pointer, held: :tip(column, grip, depth) }
}

pub fn move_drag(pointer: Int, depth: F64) {
  if @drag?.pointer == pointer and @drag?.held is some(:tip(column, grip, _)) {
    @drag = Drag { pointer, held: :tip(column, grip, depth) }
  }
}

pub fn start_stroke(pointer: Int, point: Point) {
  if @drag is not none or @is_solved { return }
  stroke = Stroke.begin(@kept.notes, @winter, @pen else return, point) else return
  @drag = Drag { pointer, held: :pen(stroke) }
}

pub fn move_stroke(pointer: Int, point: Point) {
  lengthen_stroke(pointer, (edit stroke) => stroke.extend(point))
}

pub fn jump_stroke(pointer: Int, column: Int, row: Int) {
  lengthen_stroke(pointer, (edit stroke) => stroke.jump(column, row))
}

fn lengthen_stroke(pointer: Int, change: fn(edit Stroke)) {
  if @drag?.pointer == pointer and @drag?.held is some(:pen(stroke)) {
    var longer = stroke
    change(edit longer)
    @drag = Drag { pointer, held: :pen(longer) }
  }
}

pub fn finish_drag(pointer: Int) {
  if @drag?.pointer == pointer { commit(@drawn) }
}

pub fn cancel_drag() { @drag = none }

// A button that's let go in another window may never be reported.
task drop_drag_on_leaving {
  loop {
    await Window.wait_for(["blur"])
    cancel_drag()
  }
}

pub fn nudge_tip(column: Int, side: Side, down: Int) {
  if @pen is not none { return }
  var changed = @kept
  nudge(edit changed.sketch.drafts[column], side, @winter, down)
  commit(changed)
}

pub fn toggle_rate(column: Int, side: Side, rate: Rate) {
  var changed = @kept
  changed.sketch.drafts[column].toggle_rate(side, rate)
  commit(changed)
}

pub fn choose_pen(chosen: Matter?) {
  cancel_drag()
  @pen = chosen
}

// The first press explains a move, and the second makes it.
pub fn ask_for_help() {
  if @hint is some(shown) { apply_hint(shown) } else { show_hint() }
}

fn show_hint() {
  found = find_hint(@puzzle, @kept) else return
  @steps_walked = 0
  @hinted = (@cave, found)
  if found is :wrong_note(note) { show_time(note.winter.tick) } else { walk(0) }
}

// Goes so many steps on through the hint's argument, or back.
pub fn walk(distance: Int) {
  some(:argued(_, steps)) = @hint else return
  reached = steps.get(@steps_walked + distance) else return
  show_time(winter_of(reached, @puzzle.surveys.shafts).tick)
  @steps_walked += distance
}

fn apply_hint(shown: Hint) {
  var changed = @kept
  shown.apply(@puzzle, edit changed)
  commit(changed)
}

pub fn start_over() {
  commit(Work.blank(@puzzle.surveys))
  show_time(0)
}

pub fn undo_move() {
  var earlier = copy @kept
  if @history.undo(edit earlier) { save(earlier) }
}

pub fn redo_move() {
  var later = copy @kept
  if @history.redo(edit later) { save(later) }
}

fn commit(take changed: Work) {
  cancel_drag()
  if changed == @kept { return }
  @history.record(@kept)
  save(changed)
}

fn save(changed: Work) {
  cancel_drag()
  grow.stop()
  @hinted = none
  has_won = changed.sketch.solves(@puzzle)
  saves.record_work(@cave, changed, has_won)
  @known = changed
  if @cave is :uncharted(_, _) { saves.record_answer(@cave, @puzzle.answer) }

  // Another tab may have been to another cave since this one was opened.
  if saves.last_cave != @cave { saves.set_last_cave(@cave) }
  if has_won and not Window.matches_media("(prefers-reduced-motion: reduce)") { grow(0) }
}
