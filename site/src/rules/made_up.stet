// Nobody can know how fast a winter 2 pillar closed, so the growth that's drawn for it is a guess.
import ./ice { Column, Shaft, Tick, Winter }
import ./puzzle { answers_alike }
import ./surveys { suits }

pub fn has_made_up_growth(shaft: Shaft, tick: Tick) -> Bool {
  shaft.known_pillar == :second and Winter.first.tick < tick < Winter.second.tick
}

// Whether the ice in a cell is marked as a guess.
pub fn is_made_up(column: Column, tick: Tick, row: Int) -> Bool {
  // Between the first two surveys, that's all that a winter 2 pillar has gained, and nothing else.
  spec is_gained =
    column.shaft.has_row(row) and column.shows_ice(tick, row) and not column.has_ice(:first, row)
  claim result == (column.shaft.known_pillar == :second and 0 < tick < 6 and is_gained)

  has_made_up_growth(column.shaft, tick)
    and column.shows_ice(tick, row)
    and not column.shows_ice(0, row)
}

// Ice that isn't marked was really there at that moment, whatever the values that nobody was asked
// for.
pub proof fn unmarked_ice_is_deduced(drawn: Column, truth: Column, tick: Tick, row: Int) {
  require suits(truth.shaft, truth), suits(truth.shaft, drawn), answers_alike(truth, drawn)

  claim if drawn.shows_ice(tick, row) and not is_made_up(drawn, tick, row) {
    truth.shows_ice(tick, row)
  }
}
