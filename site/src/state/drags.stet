// A drag of a tip or of a pen. It's only a preview until it's let go, so one that's interrupted
// changes nothing.
import ../rules/grip { Grip }
import ../rules/stroke { Point, Stroke }
import ../rules/work { Work }
import ./game
import ./moves
import ./time

data Drag { pointer: Int, held: Held }
type Held = tip(column: Int, grip: Grip, depth: F64) | pen(Stroke)

var drag: Drag? = none

// The work as it would be if the drag were let go now.
pub live previewed_work = if @drag is some(drag) {
  preview(game.saved_work, drag.held)
} else {
  game.saved_work
}

fn preview(take work: Work, held: Held) -> Work {
  match held {
    :tip(column, grip, depth) => grip.pull(edit work.sketch.drafts[column], depth)
    :pen(stroke) => work.notes = stroke.notes
  }

  work
}

pub fn start_tip(pointer: Int, column: Int, depth: F64) {
  if @drag is not none or game.is_solved or game.pen is not none { return }
  grip = Grip.at(game.saved_work.sketch.drafts[column], time.winter, depth) else return
  @drag = Drag { pointer, held: :tip(column, grip, depth) }
}

pub fn move_tip(pointer: Int, depth: F64) {
  if @drag?.pointer == pointer and @drag?.held is some(:tip(column, grip, _)) {
    @drag = Drag { pointer, held: :tip(column, grip, depth) }
  }
}

pub fn start_pen(pointer: Int, point: Point) {
  if @drag is not none or game.is_solved { return }
  stroke = Stroke.begin(game.saved_work.notes, time.winter, game.pen else return, point) else return
  @drag = Drag { pointer, held: :pen(stroke) }
}

pub fn move_pen(pointer: Int, point: Point) {
  lengthen_stroke(pointer, (edit stroke) => stroke.extend(point))
}

pub fn jump_pen(pointer: Int, column: Int, row: Int) {
  lengthen_stroke(pointer, (edit stroke) => stroke.jump(column, row))
}

fn lengthen_stroke(pointer: Int, change: fn(edit Stroke)) {
  if @drag?.pointer == pointer and @drag?.held is some(:pen(stroke)) {
    var longer = stroke
    change(edit longer)
    @drag = Drag { pointer, held: :pen(longer) }
  }
}

// Either kind of drag ends in one of these two ways.
pub fn finish(pointer: Int) {
  if @drag?.pointer == pointer { moves.make(@previewed_work) }
}

pub fn cancel() { @drag = none }

// A button that's let go in another window may never be reported.
task cancel_on_leaving {
  loop {
    await Window.wait_for(["blur"])
    cancel()
  }
}
