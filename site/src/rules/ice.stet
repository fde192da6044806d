// How ice grows in one column of a cave. Rows are counted from the top of the cave, from 0.
import json { Json }

pub const max_rows = 24
pub const max_rate = 3

// Between one survey and the next, time moves in ticks. With six, every rate adds its cells evenly.
pub const ticks_per_winter = 6
pub const last_tick = 2 * ticks_per_winter

pub type Row = Int where 0 <= it <= max_rows
pub type Length = Int where 1 <= it <= max_rows
pub type Rate = Int where 1 <= it <= max_rate
pub type Tick = Int where 0 <= it <= last_tick

pub const all_rates: List<Rate> = [1, 2, 3]

pub type Side = hanging | rising

pub table Winter | number: Int | tick: Tick {
  first          | 1           | 0
  second         | 2           | ticks_per_winter
  third          | 3           | last_tick
}

// `start` is a spike's length in the first winter, and `rate` is what each later winter adds.
pub data Spike { start: Length, rate: Rate }

// How long the spike would be if nothing stood in its way.
pub fn Spike.reach(self, winter: Winter) -> Int { @start + @rate * (winter.number - 1) }

// The open space between a column's roof and its floor, which is all that a player is shown of it.
// `known_pillar` is the winter in which the surveyors first found it joined, if they noted that.
pub data Shaft { top: Row, height: Length, known_pillar: Winter? = none } where height >= 2

pub fn Shaft.bottom(self) -> Int { @top + @height }

pub fn Shaft.has_row(self, row: Int) -> Bool { @top <= row < @bottom() }

pub data Column { shaft: Shaft, hanging: Spike, rising: Spike }
  where hanging.start + rising.start <= shaft.height

Column is Json

pub fn Column.spike(self, side: Side) -> Spike {
  if side == :hanging { @hanging } else { @rising }
}

// Whether the two spikes have met by this winter.
pub fn Column.is_pillar(self, winter: Winter) -> Bool {
  @hanging.reach(winter) + @rising.reach(winter) >= @shaft.height
}

// The first winter in which the column is a pillar.
pub fn Column.joins_in(self) -> Winter? {
  claim every winter: Winter {
    @is_pillar(winter) == (result is some(joined) and joined.number <= winter.number)
  }

  if @is_pillar(:first) { return :first }
  if @is_pillar(:second) { return :second }
  if @is_pillar(:third) { return :third }
  none
}

// What a survey sees. A cell holds ice or doesn't, so one that both spikes reach counts once.
pub fn Column.has_ice(self, winter: Winter, row: Int) -> Bool {
  @shaft.has_row(row)
    and (row < @shaft.top + @hanging.reach(winter)
      or row >= @shaft.bottom() - @rising.reach(winter))
}

// The length at which a spike meets the other one. Each cell of the gap goes to the spike that
// fills it first, or to the rising one in a tie.
fn Column.final_length(self, side: Side) -> Int {
  gap = @shaft.height - @hanging.start - @rising.start
  hanging = @hanging.start + ((gap + 1) * @hanging.rate - 1) / (@hanging.rate + @rising.rate)
  if side == :hanging { hanging } else { @shaft.height - hanging }
}

// How many whole cells of a spike there are to draw, at a survey or between two.
pub fn Column.length(self, side: Side, tick: Tick) -> Int {
  spike = @spike(side)
  min(spike.start + spike.rate * tick / ticks_per_winter, @final_length(side))
}

// Whether there's ice to draw in a row of the shaft.
pub fn Column.shows_ice(self, tick: Tick, row: Int) -> Bool {
  row < @shaft.top + @length(:hanging, tick) or row >= @shaft.bottom() - @length(:rising, tick)
}

// Ice never melts or enters the rock, and a pillar fills its shaft in every later winter.
pub proof fn ice_stays(column: Column, earlier: Winter, later: Winter, row: Int) {
  require earlier.number <= later.number
  claim if column.has_ice(earlier, row) { column.has_ice(later, row) and column.shaft.has_row(row) }
  claim if column.is_pillar(earlier) { column.has_ice(later, row) == column.shaft.has_row(row) }
}

// As time passes no spike shrinks, and the two never share a cell.
pub proof fn spikes_only_grow(column: Column, side: Side, earlier: Tick, later: Tick) {
  require earlier <= later
  claim column.spike(side).start <= column.length(side, earlier) <= column.length(side, later)
  claim column.length(:hanging, later) + column.length(:rising, later) <= column.shaft.height
}

// At every moment, a spike has all the whole cells that its rate has earned it, unless it has met
// the other one. It never has more.
pub proof fn spikes_grow_until_they_meet(column: Column, side: Side, tick: Tick) {
  spec spike = column.spike(side)
  spec earned = spike.start + spike.rate * tick / ticks_per_winter

  claim column.length(side, tick) <= earned
  claim column.length(side, tick) == earned
    or column.length(:hanging, tick) + column.length(:rising, tick) == column.shaft.height
}

// At a survey, the lengths to draw cover just the cells that it counts. Until the spikes meet, each
// has grown by its own rate in every winter.
pub proof fn lengths_match_surveys(column: Column, winter: Winter, row: Int) {
  spec hanging = column.length(:hanging, winter.tick)
  spec rising = column.length(:rising, winter.tick)
  spec shaft = column.shaft

  claim column.has_ice(winter, row)
    == (shaft.top <= row < shaft.top + hanging or shaft.bottom() - rising <= row < shaft.bottom())
  claim column.is_pillar(winter) == (hanging + rising == shaft.height)
  claim column.is_pillar(winter)
    or (hanging == column.hanging.start + column.hanging.rate * Int(winter)
      and rising == column.rising.start + column.rising.rate * Int(winter))
}
