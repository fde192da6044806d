// The hint that's open, and the step of it that the player has walked to.
import ../rules/cave { Cave }
import ../rules/correction { Correction }
import ../rules/hint { Hint, find_hint }
import ../rules/notes { Note }
import ../rules/reasoning { winter_of }
import ../rules/step { Step }
import ../rules/surveys { Reading }
import ./game
import ./moves
import ./time

var asked: (Cave, Hint)? = none

// Its cells may not exist in the next cave, which is drawn before the hint is put away.
pub live open: Hint? = if @asked is some((cave, found)) and cave == game.cave {
  found
} else {
  none
}

pub var steps_walked = 0

pub live correction: Correction? = if @open is some(:argued(made, _)) { made } else { none }
live step: Step? = if @open is some(:argued(_, steps)) { steps[@steps_walked] } else { none }

// The open step cites either one total or one column.
pub live cited_total: Reading? = if @step?.clue is some(:total(reading)) { reading } else { none }
pub live cited_column: Int? = if @step?.clue is some(:column(at, _)) { at } else { none }

// The notes that the open step uses, and those that it settles or the hint points out.
pub live used: List<Note> = @step?.uses else []

pub live settled: List<Note> = if @open is some(:wrong_note(note)) {
  [note]
} else {
  @step?.settles() else []
}

// This is the Hint button. The first press explains a move, and the second makes it.
pub fn show_or_apply() {
  if @open is some(shown) { apply(shown) } else { show() }
}

fn show() {
  found = find_hint(game.puzzle, game.saved_work) else return
  @steps_walked = 0
  @asked = (game.cave, found)
  if found is :wrong_note(note) { time.show(note.winter.tick) } else { walk(0) }
}

// Goes so many steps on through the hint's argument, or back.
pub fn walk(distance: Int) {
  some(:argued(_, steps)) = @open else return
  reached = steps.get(@steps_walked + distance) else return
  time.show(winter_of(reached, game.puzzle.surveys.shafts).tick)
  @steps_walked += distance
}

fn apply(shown: Hint) {
  var changed = game.saved_work
  shown.apply(game.puzzle, edit changed)
  moves.make(changed)
}

// A hint is about one sketch and its notes, so any change to them has to call this.
pub fn put_away() { @asked = none }
