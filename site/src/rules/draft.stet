// What the player thinks of one column.
import json { Json }
import ./ice { Column, Length, Rate, Shaft, Side, Spike, Tick, Winter, all_rates, max_rate }
import ./surveys { asks_for_rates, asks_for_starts }

pub type Rates = List<Rate> where it.size >= 1

// Where the player has put a spike's tip, and the rates that they haven't crossed out.
pub data Guess { start: Length, rates: Rates }
Guess is Json

pub fn Guess.is_settled(self) -> Bool { @rates.size == 1 }

pub fn Guess.slowest(self) -> Spike {
  Spike { start: @start, rate: @rates.min() else panic("no rate is left") }
}

pub fn Guess.fastest(self) -> Spike {
  Spike { start: @start, rate: @rates.max() else panic("no rate is left") }
}

pub type Draft {
  pub readonly shaft: Shaft,
  pub readonly hanging: Guess,
  pub readonly rising: Guess,
}
  claim @hanging.start + @rising.start <= @shaft.height
  // No rate is listed twice, so a guess is settled as soon as just one is left.
  claim are_ascending(@hanging.rates) and are_ascending(@rising.rates)
  // What isn't asked for is held at a value that closes the pillar, so it can't spoil an answer.
  claim asks_for_starts(@shaft)
    or (@hanging.start == @shaft.height / 2 and @hanging.start + @rising.start == @shaft.height)
  claim asks_for_rates(@shaft) or (@hanging.rates == [max_rate] and @rising.rates == [max_rate])

spec fn are_ascending(rates: [Rate]) -> Bool {
  every at in 1..rates.size { rates[at - 1] < rates[at] }
}

pub fn Draft.blank(shaft: Shaft) -> Draft {
  rates: Rates = if asks_for_rates(shaft) { all_rates } else { [max_rate] }
  half = shaft.height / 2
  (hanging, rising) = if asks_for_starts(shaft) { (1, 1) } else { (half, shaft.height - half) }
  Draft { shaft, hanging: Guess { start: hanging, rates }, rising: Guess { start: rising, rates } }
}

// The draft of a player who has found this column.
pub fn Draft.of(column: Column) -> Draft {
  var draft = Draft.blank(column.shaft)
  for side in Side.all {
    draft.set_start(side, column.spike(side).start)
    draft.set_rates(side, [column.spike(side).rate])
  }

  draft
}

pub fn Draft.guess(self, side: Side) -> read Guess {
  if side == :hanging { @hanging } else { @rising }
}

pub fn Draft.is_settled(self) -> Bool { @hanging.is_settled() and @rising.is_settled() }

// The column with the least ice that the draft allows.
pub fn Draft.slowest(self) -> Column {
  Column { shaft: @shaft, hanging: @hanging.slowest(), rising: @rising.slowest() }
}

// The column with the most ice that the draft allows.
pub fn Draft.fastest(self) -> Column {
  Column { shaft: @shaft, hanging: @hanging.fastest(), rising: @rising.fastest() }
}

// Whether the column has the draft's starts, and rates that haven't been crossed out.
pub spec fn Draft.allows(self, column: Column) -> Bool {
  column.shaft == @shaft
    and column.hanging.start == @hanging.start
    and column.rising.start == @rising.start
    and @hanging.rates.has(column.hanging.rate)
    and @rising.rates.has(column.rising.rate)
}

// A column for each pair of rates that's left.
pub fn Draft.choices(self) -> List<Column> {
  claim every hanging in @hanging.rates {
    every rising in @rising.rates { result.has(@with_rates(hanging, rising)) }
  }

  claim every column: Column { result.has(column) == @allows(column) }
  claim result.size > 0

  @hanging.rates.flat_map(hanging => @rising.rates.map(rising => @with_rates(hanging, rising)))
}

fn Draft.with_rates(self, hanging: Rate, rising: Rate) -> Column {
  Column {
    shaft: @shaft,
    hanging: Spike { start: @hanging.start, rate: hanging },
    rising: Spike { start: @rising.start, rate: rising },
  }
}

// The least that a spike's length could be, at the rates that are left. The other spike's rates
// count too, since a fast one cuts it short.
pub fn Draft.shortest(self, side: Side, tick: Tick) -> Int {
  claim every column in @choices() { result <= column.length(side, tick) }
  claim any column in @choices() { result == column.length(side, tick) }

  @choices().map(column => column.length(side, tick)).min() else panic("no rate is left")
}

// The most that a spike's length could be, at the rates that are left.
pub fn Draft.longest(self, side: Side, tick: Tick) -> Int {
  claim every column in @choices() { result >= column.length(side, tick) }
  claim any column in @choices() { result == column.length(side, tick) }

  @choices().map(column => column.length(side, tick)).max() else panic("no rate is left")
}

// Whether the player has any say in where this winter's tips are.
pub fn Draft.can_move(self, winter: Winter) -> Bool {
  if winter == :first { asks_for_starts(@shaft) } else { asks_for_rates(@shaft) }
}

// A spike pushes the other one back if it needs the room, but always leaves it one cell.
pub fn Draft.set_start(edit self, side: Side, length: Int) {
  if not asks_for_starts(@shaft) { return }
  start = length.clamp(1, @shaft.height - 1)
  room = @shaft.height - start
  (@hanging.start, @rising.start) = match side {
    :hanging => (start, min(@rising.start, room))
    :rising => (min(@hanging.start, room), start)
  }
}

// Ruling out every rate brings them all back.
pub fn Draft.set_rates(edit self, side: Side, rates: [Rate]) {
  claim if asks_for_rates(@shaft) and rates.size > 0 and are_ascending(rates) {
    @guess(side).rates == rates
  }

  if not asks_for_rates(@shaft) { return }
  kept: Rates = if rates.is_empty() { all_rates } else { all_rates.filter(rate => rates.has(rate)) }
  proof if rates.size > 0 and are_ascending(rates) {
    prove rates.size < 2 or rates[0] < rates[1]
    prove rates.size < 3 or rates[1] < rates[2]
    prove rates.size < 4 or rates[2] < rates[3]
    prove rates.size <= 3
  }

  if side == :hanging { @hanging.rates = kept } else { @rising.rates = kept }
}

// Crosses a rate out, or brings it back.
pub fn Draft.toggle_rate(edit self, side: Side, rate: Rate) {
  rates = @guess(side).rates
  @set_rates(side, all_rates.filter(other => rates.has(other) != (other == rate)))
}

// In the first winter, a tip gives the spike's start. In a later one, it gives the nearest rate.
pub fn Draft.move_tip(edit self, side: Side, winter: Winter, length: Int) {
  if winter == :first {
    @set_start(side, length)
  } else {
    growth = length - @guess(side).start
    @set_rates(side, [growth.ceil_div(winter.number - 1).clamp(1, max_rate)])
  }
}
