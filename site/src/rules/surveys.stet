// What the player is given, and what it means for a cavern to fit it. A cavern is a list of
// columns, from left to right.
import ./ice { Column, Shaft, Winter }

// How many cells of ice one survey found in one row.
pub data Reading { winter: Winter, row: Int, total: Int }

pub data Surveys { shafts: List<Shaft>, readings: List<Reading> }

pub fn count_ice(cavern: [Column], winter: Winter, row: Int) -> Int {
  cavern.count(column => column.has_ice(winter, row))
}

// A cave ends at its lowest floor.
pub fn count_rows(shafts: [Shaft]) -> Int {
  claim every shaft in shafts { shaft.top + shaft.height <= result }
  claim if shafts.is_empty() {
    result == 0
  } else {
    any shaft in shafts { shaft.top + shaft.height == result }
  }

  shafts.map(shaft => shaft.bottom()).max() else 0
}

// Whether the readings go down every row of the cave once for each winter, in order.
pub spec fn lists_every_row(surveys: Surveys) -> Bool {
  rows = count_rows(surveys.shafts)
  surveys.readings.size == 3 * rows and are_in_order(surveys.readings, rows)
}

spec fn are_in_order(readings: [Reading], rows: Int) -> Bool {
  every at, reading in readings {
    0 <= reading.row < rows and at == (reading.winter.number - 1) * rows + reading.row
  }
}

// Counts the ice in every row of the cavern, in each winter.
pub fn Surveys.of(cavern: [Column]) -> Surveys {
  claim lists_every_row(result)
  claim result.shafts == cavern.map(column => column.shaft)

  shafts = cavern.map(column => column.shaft)
  rows = count_rows(shafts)
  var readings = List<Reading>()
  for winters_done, winter in Winter.all {
    invariant readings.size == winters_done * rows and are_in_order(readings, rows)

    for row in 0..rows {
      readings.push(Reading { winter, row, total: count_ice(cavern, winter, row) })
    }
  }

  Surveys { shafts, readings }
}

// Whether the column could stand in this shaft. A known pillar has to join in just the winter that
// was noted, and any other column may join whenever it likes.
pub fn suits(shaft: Shaft, column: Column) -> Bool {
  claim result == (column.shaft == shaft and joins_as_known(column))

  column.shaft == shaft and (shaft.known_pillar is none or shaft.known_pillar == column.joins_in())
}

// A known pillar stands in its own winter and every later one, and in no earlier one.
pub spec fn joins_as_known(column: Column) -> Bool {
  known = column.shaft.known_pillar else return true
  every winter: Winter { column.is_pillar(winter) == (winter.number >= known.number) }
}

// Whether the cavern agrees with everything that the player is given.
pub fn Surveys.allow(self, cavern: [Column]) -> Bool {
  claim result == fits(self, cavern)

  if cavern.size != @shafts.size { return false }
  for at, column in cavern {
    if not suits(@shafts[at], column) { return false }
  }

  @readings.all(reading => count_ice(cavern, reading.winter, reading.row) == reading.total)
}

pub spec fn fits(surveys: Surveys, cavern: [Column]) -> Bool {
  cavern.size == surveys.shafts.size
    and (every at in 0..cavern.size { suits(surveys.shafts[at], cavern[at]) })
    and every reading in surveys.readings {
      cavern.count(column => column.has_ice(reading.winter, reading.row)) == reading.total
    }
}

// A pillar that stood before the first survey hides where its spikes began.
pub fn asks_for_starts(shaft: Shaft) -> Bool { shaft.known_pillar != :first }

// It takes two sightings of a spike to time it, so a pillar that stood by the second survey hides
// its rates.
pub fn asks_for_rates(shaft: Shaft) -> Bool {
  shaft.known_pillar != :first and shaft.known_pillar != :second
}
