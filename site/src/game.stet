// The cave that's being played, and what the player has made of it.
import router
import ./rules/cave { Cave }
import ./rules/ice { Tick, Winter, ticks_per_winter }
import ./rules/sketch { Sketch }

pub live cave = Cave.parse(router.query("cave") else "") else Cave.charted(1)
pub live puzzle = @cave.puzzle()
pub live sketch = Sketch.blank(@puzzle.surveys)

pub var tick: Tick = 0

// The latest survey that has been made by the time that's showing.
pub live winter = Winter.all[@tick / ticks_per_winter]

pub fn show_time(time: Tick) { @tick = time }
