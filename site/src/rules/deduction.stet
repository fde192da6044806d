// Solves a cave as a person would, a row at a time and without guessing. Nothing here ever rules
// out a cavern that fits the surveys, so whatever it settles is the only answer.
import ./ice { Column, Length, Shaft, Spike, max_rate }
import ./options {
  can_pick, is_within, may_have_ice, must_have_ice, tally, tally_bounds, tally_narrows,
}
import ./surveys { Reading, Surveys, fits, suits }

// Every pair of spikes that could stand in the shaft.
pub fn all_columns(shaft: Shaft) -> List<Column> {
  claim every column: Column {
    if suits(shaft, column) { result.has(column) }
  }

  claim every column in result { suits(shaft, column) }

  spikes = all_spikes(shaft.height)
  var columns = List<Column>()
  for i, hanging in spikes {
    for j, rising in spikes {
      // Every suitable pair that the two loops have passed is in the list.
      invariant every column: Column {
        is_passed = spikes[..i].has(column.hanging)
          or (column.hanging == hanging and spikes[..j].has(column.rising))
        if suits(shaft, column) and is_passed { columns.has(column) }
      }

      if hanging.start + rising.start > shaft.height { continue }
      column = Column { shaft, hanging, rising }
      if suits(shaft, column) { columns.push(column) }
    }
  }

  columns
}

fn all_spikes(longest: Length) -> List<Spike> {
  claim every spike: Spike {
    if spike.start <= longest { result.has(spike) }
  }

  var spikes = List<Spike>()
  for start in 1..=longest {
    for rate in 1..=max_rate { spikes.push(Spike { start, rate }) }
  }

  spikes
}

// Whether each option could stand in its shaft.
pub spec fn all_suit(surveys: Surveys, options: [List<Column>]) -> Bool {
  options.size == surveys.shafts.size and every at, choices in options {
    every column in choices { suits(surveys.shafts[at], column) }
  }
}

// What's possible before any total has been read.
pub fn first_options(surveys: Surveys) -> List<List<Column>> {
  claim every cavern: List<Column> {
    if fits(surveys, cavern) { can_pick(result, cavern) }
  }

  claim all_suit(surveys, result)
  claim every options: List<List<Column>> {
    if all_suit(surveys, options) { is_within(options, result) }
  }

  surveys.shafts.map(shaft => all_columns(shaft))
}

// A row is `full` when its sure ice is already its whole total, and `stretched` when it needs ice
// in every column that could have some.
pub type Insight = full | stretched

pub fn insight(options: [List<Column>], reading: Reading) -> Insight? {
  counted = tally(options, reading.winter, reading.row)
  if counted.least == counted.most { return none }
  if counted.least == reading.total { return :full }
  if counted.most == reading.total { return :stretched }
  none
}

pub spec fn agree_on(reading: Reading, a: Column, b: Column) -> Bool {
  a.has_ice(reading.winter, reading.row) == b.has_ice(reading.winter, reading.row)
}

// Whether someone who is looking for this cavern, and has made no mistake, can learn no more from
// any row.
pub spec fn is_dead_end(surveys: Surveys, options: [List<Column>], cavern: [Column]) -> Bool {
  fits(surveys, cavern)
    and all_suit(surveys, options)
    and can_pick(options, cavern)
    and every reading in surveys.readings { insight(options, reading) is none }
}

// Drops the options that one reading rules out, and returns whether there were any.
pub fn narrow(edit options: List<List<Column>>, reading: Reading) -> Bool {
  claim every cavern: List<Column> {
    if can_pick(old options, cavern)
        and cavern.count(column => column.has_ice(reading.winter, reading.row)) == reading.total {
      can_pick(options, cavern)
    }
  }

  claim is_within(options, old options)
  claim if insight(old options, reading) is none { options == old options }

  // Once a row has said something, each column's options agree on whether it has ice there.
  claim if insight(old options, reading) is not none {
    every choices in options {
      every a in choices {
        every b in choices { agree_on(reading, a, b) }
      }
    }
  }

  // And options that agree on it are kept or dropped together.
  claim every at, choices in old options {
    every kept in options[at] {
      every column in choices {
        if agree_on(reading, kept, column) { options[at].has(column) }
      }
    }
  }

  Reading { winter, row, .. } = reading
  seen = insight(options, reading) else return false
  for edit choices in options {
    has_ice = match seen {
      :full => must_have_ice(choices, winter, row)
      :stretched => may_have_ice(choices, winter, row)
    }

    choices.retain(column => column.has_ice(winter, row) == has_ice)
  }

  true
}

// If a row says something about wider options than a dead end's, the dead end has already heeded
// it.
proof fn dead_end_agrees(
  surveys: Surveys,
  reading: Reading,
  wider: [List<Column>],
  dead_end: [List<Column>],
  cavern: [Column],
) {
  require is_dead_end(surveys, dead_end, cavern), is_within(dead_end, wider)
  require surveys.readings.has(reading), insight(wider, reading) is not none

  claim every at, choices in dead_end {
    every column in choices { agree_on(reading, cavern[at], column) }
  }

  tally_narrows(dead_end, wider, reading.winter, reading.row)
  tally_bounds(dead_end, cavern, reading.winter, reading.row)
}

// Reads the surveys over and over, until they rule out nothing more.
pub fn deduce(surveys: Surveys) -> List<List<Column>> {
  claim every cavern: List<Column> {
    if fits(surveys, cavern) { can_pick(result, cavern) }
  }

  // Reading the rows in any other order rules out at least as much.
  claim every cavern: List<Column> {
    every other: List<List<Column>> {
      if is_dead_end(surveys, other, cavern) { is_within(other, result) }
    }
  }

  var options = first_options(surveys), is_stuck = false
  while not is_stuck {
    is_stuck = true
    for reading in surveys.readings {
      spec wider = options
      if narrow(edit options, reading) { is_stuck = false }
      prove every cavern: List<Column> {
        every other: List<List<Column>> {
          if is_dead_end(surveys, other, cavern) { is_within(other, options) }
        }
      } by {
        if insight(wider, reading) is not none {
          dead_end_agrees(surveys, reading, wider, other, cavern)
        }
      }
    }
  }

  options
}
