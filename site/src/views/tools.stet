// The buttons that act on the whole sketch.
import icons { Icon }
import ../state/game
import ../state/hints
import ../state/moves

pub view Tools() {
  <div class="tools">
    <button class="hint" disabled={game.is_solved} on.click={hints.show_or_apply()}>
      <Icon name={icons.lightbulb}/>
      if hints.open is none { "Hint" } else { "Make that move" }
    </button>
    <button disabled={not moves.can_undo} on.click={moves.undo_last()}>
      <Icon name={icons.undo_2}/>"Undo"
    </button>
    <button disabled={not moves.can_redo} on.click={moves.redo_last()}>
      <Icon name={icons.redo_2}/>"Redo"
    </button>
    <button disabled={game.is_blank} on.click={moves.clear()}>
      <Icon name={icons.eraser}/>"Clear"
    </button>
  </div>
}
