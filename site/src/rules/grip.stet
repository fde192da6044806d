// Turns a pointer's place in a shaft into a move of a tip. A `depth` is the distance from the roof,
// in cells, and may be outside the shaft.
import ./draft { Draft }
import ./ice { Side, Winter, max_rows }

// In a pillar, a tip is drawn where the spikes met, which is `slack` cells short of its reach.
pub data Grip { side: Side, winter: Winter, slack: Int }

// The depth of the middle of a spike's last cell as it's drawn, which is where its handle goes.
pub fn tip_depth(draft: Draft, side: Side, winter: Winter) -> F64 {
  from_base = F64(draft.slowest().length(side, winter.tick)) - 0.5
  if side == :hanging { from_base } else { F64(draft.shaft.height) - from_base }
}

// Takes hold of the nearer tip, unless the column has nothing to ask in this winter.
pub fn Grip.at(draft: Draft, winter: Winter, depth: F64) -> Grip? {
  if not draft.can_move(winter) { return none }
  midway = (tip_depth(draft, :hanging, winter) + tip_depth(draft, :rising, winter)) / 2.0
  side = if depth < midway { Side.hanging } else { Side.rising }
  column = draft.slowest()
  Grip { side, winter, slack: column.spike(side).reach(winter) - column.length(side, winter.tick) }
}

// Puts the tip in the cell at this depth.
pub fn Grip.pull(self, edit draft: Draft, depth: F64) {
  cell = depth.floor().to_int_clamped(-max_rows, 2 * max_rows)
  length = if @side == :hanging { cell + 1 } else { draft.shaft.height - cell }
  draft.move_tip(@side, @winter, length + @slack)
}

// Moves a tip one step down, or up if `down` is -1. After the first winter a step is one rate.
pub fn nudge(edit draft: Draft, side: Side, winter: Winter, down: Int) {
  step = max(1, winter.number - 1) * (if side == :hanging { down } else { -down })
  draft.move_tip(side, winter, draft.guess(side).slowest().reach(winter) + step)
}
