// The keyboard shortcuts.
import widgets/shortcuts { Command }
import ./rules/ice { Winter }
import ./rules/notes { Matter }
import ./state/drags
import ./state/game
import ./state/hints
import ./state/moves
import ./state/time

pub type Order = show(Winter) | choose(Matter?) | hint | walk(Int) | undo | redo

pub const all: List<Command<Order>> = [
  Command { id: :show(:first), label: "Show winter 1", keys: "1" },
  Command { id: :show(:second), label: "Show winter 2", keys: "2" },
  Command { id: :show(:third), label: "Show winter 3", keys: "3" },
  Command { id: :choose(none), label: "Move tips", keys: "t" },
  Command { id: :choose(:ice), label: "Take the ice pen", keys: "i" },
  Command { id: :choose(:air), label: "Take the air pen", keys: "a" },
  Command { id: :hint, label: "Get a hint, then make its move", keys: "h" },
  Command { id: :walk(1), label: "Next step of a hint", keys: "n" },
  Command { id: :walk(-1), label: "Back a step", keys: "b" },
  Command { id: :undo, label: "Undo", keys: "mod+z" },
  Command { id: :redo, label: "Redo", keys: "mod+shift+z" },
]

var listener = shortcuts.Listener()

pub fn press(key: KeyEvent) {
  if key.key == "Escape" { drags.cancel() }
  order = @listener.press(key, all) else return
  match order {
    :show(winter) => time.show(winter.tick)
    :choose(pen) => game.choose_pen(pen)
    :hint => if not key.repeat { hints.show_or_apply() }
    :walk(distance) => hints.walk(distance)
    :undo => moves.undo_last()
    :redo => moves.redo_last()
  }
}
