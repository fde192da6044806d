// A cavern that's only partly known is a list of options for each of its columns. What the solver
// has yet to rule out and what the player's sketch allows are both read in this way.
import ./ice { Column, Winter }

// Whether the cavern can be made by picking one option for each column.
pub spec fn can_pick(options: [List<Column>], cavern: [Column]) -> Bool {
  options.size == cavern.size and every at in 0..cavern.size { options[at].has(cavern[at]) }
}

// Whether each option in `inner` is one of `outer`'s for the same column.
pub spec fn is_within(inner: [List<Column>], outer: [List<Column>]) -> Bool {
  inner.size == outer.size and every at, choices in inner {
    every column in choices { outer[at].has(column) }
  }
}

pub fn must_have_ice(choices: [Column], winter: Winter, row: Int) -> Bool {
  choices.all(column => column.has_ice(winter, row))
}

pub fn may_have_ice(choices: [Column], winter: Winter, row: Int) -> Bool {
  choices.any(column => column.has_ice(winter, row))
}

// The least and the most ice that a row could hold.
pub data Tally { least: Int, most: Int }

pub fn tally(options: [List<Column>], winter: Winter, row: Int) -> Tally {
  Tally {
    least: options.count(choices => must_have_ice(choices, winter, row)),
    most: options.count(choices => may_have_ice(choices, winter, row)),
  }
}

// Whichever options are picked, a row's ice is within its tally. It's only at one end of the tally
// if every column is.
pub proof fn tally_bounds(options: [List<Column>], cavern: [Column], winter: Winter, row: Int) {
  require can_pick(options, cavern)

  spec total = cavern.count(column => column.has_ice(winter, row))
  spec least = options.count(choices => must_have_ice(choices, winter, row))
  spec most = options.count(choices => may_have_ice(choices, winter, row))

  claim least <= total <= most
  claim if total == least {
    every at in 0..cavern.size {
      cavern[at].has_ice(winter, row) == must_have_ice(options[at], winter, row)
    }
  }

  claim if total == most {
    every at in 0..cavern.size {
      cavern[at].has_ice(winter, row) == may_have_ice(options[at], winter, row)
    }
  }

  last = cavern.size - 1
  if last >= 0 { tally_bounds(options[..last], cavern[..last], winter, row) }
}

// Dropping options never widens a tally.
pub proof fn tally_narrows(inner: [List<Column>], outer: [List<Column>], winter: Winter, row: Int) {
  require is_within(inner, outer)

  claim inner.count(choices => must_have_ice(choices, winter, row))
    >= outer.count(choices => must_have_ice(choices, winter, row))
  claim inner.count(choices => may_have_ice(choices, winter, row))
    <= outer.count(choices => may_have_ice(choices, winter, row))

  last = inner.size - 1
  if last >= 0 { tally_narrows(inner[..last], outer[..last], winter, row) }
}

// Whether some pick of the options has just this much ice in the row.
pub spec fn can_hold(options: [List<Column>], winter: Winter, row: Int, amount: Int) -> Bool {
  any cavern: List<Column> {
    can_pick(options, cavern) and cavern.count(column => column.has_ice(winter, row)) == amount
  }
}

// A tally is no wider than it has to be: some pick of the options gives each amount within it.
pub proof fn tally_is_tight(options: [List<Column>], winter: Winter, row: Int) {
  spec least = options.count(choices => must_have_ice(choices, winter, row))
  spec most = options.count(choices => may_have_ice(choices, winter, row))

  claim if every choices in options { choices.size > 0 } {
    every amount in least..=most { can_hold(options, winter, row, amount) }
  }

  if every choices in options { choices.size > 0 } {
    prove every amount in least..=most { can_hold(options, winter, row, amount) } by {
      spec cavern = pick(options, winter, row, amount)
      prove can_pick(options, cavern)
        and cavern.count(column => column.has_ice(winter, row)) == amount
    }
  }
}

// From the right, this picks an option with ice in the row wherever the amount has room for one.
spec fn pick(options: [List<Column>], winter: Winter, row: Int, amount: Int) -> [Column] {
  require every choices in options { choices.size > 0 }
  require options.count(choices => must_have_ice(choices, winter, row)) <= amount
  require amount <= options.count(choices => may_have_ice(choices, winter, row))

  claim can_pick(options, result)
  claim result.count(column => column.has_ice(winter, row)) == amount

  last = options.last() else return []
  rest = options[..options.size - 1]
  has_room = amount > rest.count(choices => must_have_ice(choices, winter, row))
  column = last.first_where(it => it.has_ice(winter, row) == has_room) else last[0]
  pick(rest, winter, row, amount - Int(column.has_ice(winter, row))) + [column]
}
