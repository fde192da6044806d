// The cave that's being played, and how the player's work in it stands.
import ../rules/notes { Matter }
import ../rules/work { Work }
import ./drags
import ./links
import ./moves
import ./saves
import ./time

pub live cave = links.open_cave
pub live puzzle = @cave.puzzle()

// Moves and hints start from this, which leaves out a drag that's under way.
pub live saved_work = saves.progress.work(@cave, @puzzle.surveys)

pub live is_blank = @saved_work == Work.blank(@puzzle.surveys)
pub live is_solved = @saved_work.sketch.solves(@puzzle)

// The page draws these, which include the drag.
pub live sketch = drags.previewed_work.sketch
pub live notes = drags.previewed_work.notes

// With no pen, a press moves a tip.
pub var pen: Matter? = none

pub fn choose_pen(chosen: Matter?) {
  drags.cancel()
  @pen = chosen
}

task enter_cave {
  restart on @cave

  saves.set_last_cave(@cave)
  moves.forget()
  time.show(0)
}
