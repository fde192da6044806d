// The choice of what a press on the cave does.
import icons { Icon }
import ../state/game
import ./marks { Mark }

pub view Pens() {
  <fieldset class="pens" aria-label="Tool" disabled={game.is_solved}>
    <button aria-label="Move tips" aria-pressed={game.pen is none} on.click={game.choose_pen(none)}>
      <Icon name={icons.move_vertical}/>"Tips"
    </button>
    <button aria-label="Ice pen" aria-pressed={game.pen == :ice} on.click={game.choose_pen(:ice)}>
      <Mark entry={:written(:ice)}/>"Ice pen"
    </button>
    <button aria-label="Air pen" aria-pressed={game.pen == :air} on.click={game.choose_pen(:air)}>
      <Mark entry={:written(:air)}/>"Air pen"
    </button>
  </fieldset>
}
