// A cavern that's only partly known is a list of options for each of its columns. The solver's
// notes and the player's sketch are both read in this way.
import ./ice { Column, Winter }

// Whether the cavern can be made by picking one option for each column.
pub spec fn covers(options: [List<Column>], cavern: [Column]) -> Bool {
  options.size == cavern.size and every at in 0..cavern.size { options[at].has(cavern[at]) }
}

pub fn must_have_ice(choices: [Column], winter: Winter, row: Int) -> Bool {
  choices.all(column => column.has_ice(winter, row))
}

pub fn may_have_ice(choices: [Column], winter: Winter, row: Int) -> Bool {
  choices.any(column => column.has_ice(winter, row))
}

// The least and the most ice that a row could hold.
pub data Tally { least: Int, most: Int }

pub fn tally(options: [List<Column>], winter: Winter, row: Int) -> Tally {
  Tally {
    least: options.count(choices => must_have_ice(choices, winter, row)),
    most: options.count(choices => may_have_ice(choices, winter, row)),
  }
}

// Whichever options are picked, a row's ice is within its tally. It's only at one end of the tally
// if every column is.
pub proof fn tally_bounds(options: [List<Column>], cavern: [Column], winter: Winter, row: Int) {
  require covers(options, cavern)

  spec total = cavern.count(column => column.has_ice(winter, row))
  spec least = options.count(choices => must_have_ice(choices, winter, row))
  spec most = options.count(choices => may_have_ice(choices, winter, row))

  claim least <= total <= most
  claim if total == least {
    every at in 0..cavern.size {
      cavern[at].has_ice(winter, row) == must_have_ice(options[at], winter, row)
    }
  }

  claim if total == most {
    every at in 0..cavern.size {
      cavern[at].has_ice(winter, row) == may_have_ice(options[at], winter, row)
    }
  }

  last = cavern.size - 1
  if last >= 0 { tally_bounds(options[..last], cavern[..last], winter, row) }
}
