// What a player has found by solving a cave. An early pillar has values that nobody was asked for,
// and the report uses none of those.
import ./ice { Column, Side, Spike, Winter, last_tick }
import ./puzzle { Puzzle }
import ./surveys { fits }

// A spike's measure is hidden if its column was a pillar by that winter.
pub table Measure | hidden_by: Winter {
  start           | :first
  rate            | :second
}

fn Measure.of(self, spike: Spike) -> Int {
  if self == :start { spike.start } else { spike.rate }
}

// The spikes that share the greatest amount of a measure, and the columns that hide theirs.
pub data Leaders { amount: Int, spikes: List<(Int, Side)>, left_out: List<Int> }

// The cells gained from winter 1 to winter 3. It takes rates to say which end a cell grew from, so
// those of the `untimed` columns, which closed in winter 2, are `from_either`.
pub data Gain { from_roof: Int, from_floor: Int, from_either: Int, untimed: List<Int> }

pub fn Gain.total(self) -> Int { @from_roof + @from_floor + @from_either }

pub data Report { fastest: Leaders, longest: Leaders, gain: Gain }

pub fn Report.of(puzzle: Puzzle) -> Report {
  claim result.is_true_of(puzzle.answer)

  // It never passes off a made-up value as a finding: it's as true of any cavern that fits the
  // clues.
  claim every cavern: List<Column> {
    if fits(puzzle.surveys, cavern) { result.is_true_of(cavern) }
  }

  prove every cavern: List<Column> {
    if fits(puzzle.surveys, cavern) { gain_alike(puzzle.answer, cavern) }
  } by {
    if fits(puzzle.surveys, cavern) { clues_settle_gain(puzzle, cavern) }
  }

  Report {
    fastest: find_leaders(puzzle.answer, :rate),
    longest: find_leaders(puzzle.answer, :start),
    gain: count_gain(puzzle.answer),
  }
}

spec fn Report.is_true_of(self, cavern: [Column]) -> Bool {
  @fastest.are_true_of(cavern, :rate)
    and @longest.are_true_of(cavern, :start)
    and @gain.is_true_of(cavern)
}

// Whether, of the spikes that show the measure, none has more than the amount, and just those that
// have it are named, in order. There's one if any spike shows it.
spec fn Leaders.are_true_of(self, cavern: [Column], measure: Measure) -> Bool {
  names_only_leaders = every spike in @spikes {
    0 <= spike.0 < cavern.size
      and not cavern[spike.0].is_pillar(measure.hidden_by)
      and measure.of(cavern[spike.0].spike(spike.1)) == @amount
  }

  misses_none = every at, column in cavern {
    column.is_pillar(measure.hidden_by) or every side: Side {
      @spikes.has((at, side)) or (@spikes.size > 0 and measure.of(column.spike(side)) < @amount)
    }
  }

  names_the_hidden = every at: Int {
    @left_out.has(at) == (0 <= at < cavern.size and cavern[at].is_pillar(measure.hidden_by))
  }

  names_only_leaders
    and misses_none
    and names_the_hidden
    and every at in 1..@spikes.size { comes_before(@spikes[at - 1], @spikes[at]) }
}

spec fn comes_before(a: (Int, Side), b: (Int, Side)) -> Bool {
  a.0 < b.0 or (a.0 == b.0 and a.1 == :hanging and b.1 == :rising)
}

fn find_leaders(cavern: [Column], measure: Measure) -> Leaders {
  claim result.are_true_of(cavern, measure)

  var leaders = Leaders { amount: 0, spikes: [], left_out: [] }
  for at, column in cavern {
    // These are the leaders of the columns so far.
    invariant leaders.are_true_of(cavern[..at], measure)
    invariant leaders.spikes.size > 0 or leaders.amount == 0

    if column.is_pillar(measure.hidden_by) {
      leaders.left_out.push(at)
      continue
    }

    (hanging, rising) = (measure.of(column.hanging), measure.of(column.rising))
    if max(hanging, rising) > leaders.amount {
      leaders.amount = max(hanging, rising)
      leaders.spikes.clear()
    }

    if hanging == leaders.amount { leaders.spikes.push((at, :hanging)) }
    if rising == leaders.amount { leaders.spikes.push((at, :rising)) }
  }

  leaders
}

spec fn Gain.is_true_of(self, cavern: [Column]) -> Bool {
  @total() == cavern.sum(column => new_ice(column))
    and @from_roof == cavern.sum(column => timed_growth(column, :hanging))
    and @from_floor == cavern.sum(column => timed_growth(column, :rising))
    and every at: Int {
      @untimed.has(at) == (0 <= at < cavern.size and cavern[at].joins_in() == :second)
    }
}

// How many of a column's cells the third survey counts and the first doesn't.
spec fn new_ice(column: Column) -> Int { new_ice_in_top(column, column.shaft.height) }

spec fn new_ice_in_top(column: Column, cells: Int) -> Int {
  require 0 <= cells <= column.shaft.height

  if cells == 0 { return 0 }
  row = column.shaft.top + cells - 1
  is_new = column.has_ice(:third, row) and not column.has_ice(:first, row)
  new_ice_in_top(column, cells - 1) + Int(is_new)
}

spec fn timed_growth(column: Column, side: Side) -> Int {
  if column.is_pillar(:second) {
    0
  } else {
    column.length(side, last_tick) - column.length(side, 0)
  }
}

fn count_gain(cavern: [Column]) -> Gain {
  claim result.is_true_of(cavern)

  var gain = Gain { from_roof: 0, from_floor: 0, from_either: 0, untimed: [] }
  for at, column in cavern {
    invariant gain.is_true_of(cavern[..at])

    proof new_ice_narrows_gap(column, column.shaft.height)
    down = column.length(:hanging, last_tick) - column.hanging.start
    up = column.length(:rising, last_tick) - column.rising.start
    if column.joins_in() == :second {
      gain.from_either += down + up
      gain.untimed.push(at)
    } else {
      gain.from_roof += down
      gain.from_floor += up
    }
  }

  gain
}

// The new ice is the first winter's gap, less the third's.
proof fn new_ice_narrows_gap(column: Column, cells: Int) {
  require 0 <= cells <= column.shaft.height

  claim new_ice_in_top(column, cells)
    == air_in_top(column, cells, :first) - air_in_top(column, cells, :third)

  if cells > 0 { new_ice_narrows_gap(column, cells - 1) }
}

spec fn air_in_top(column: Column, cells: Int, winter: Winter) -> Int {
  max(
    min(cells, column.shaft.height - column.rising.reach(winter)) - column.hanging.reach(winter),
    0,
  )
}

spec fn gain_alike(a: [Column], b: [Column]) -> Bool {
  a.sum(column => new_ice(column)) == b.sum(column => new_ice(column))
    and a.sum(column => timed_growth(column, :hanging))
      == b.sum(column => timed_growth(column, :hanging))
    and a.sum(column => timed_growth(column, :rising))
      == b.sum(column => timed_growth(column, :rising))
}

// A winter 2 pillar gains its whole gap at any rates, and every later column's rates are asked for.
proof fn clues_settle_gain(puzzle: Puzzle, cavern: List<Column>) {
  require fits(puzzle.surveys, cavern)

  claim gain_alike(puzzle.answer, cavern)

  prove every at, truth in puzzle.answer {
    new_ice(truth) == new_ice(cavern[at])
      and timed_growth(truth, :hanging) == timed_growth(cavern[at], :hanging)
      and timed_growth(truth, :rising) == timed_growth(cavern[at], :rising)
  }
}
