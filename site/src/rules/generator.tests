import ./surveys { Reading, count_rows }

// A slow model that shares nothing with the rules. It paints the ice onto a grid, a cell at a time.
fn painted_readings(cavern: [Column], rows: Int) -> List<Reading> {
  var readings = List<Reading>()
  for winters_passed, winter in Winter.all {
    var grid = List.filled(rows, Set<Int>())
    for at, column in cavern {
      Column { shaft, hanging, rising } = column
      for cell in 0..min(hanging.start + hanging.rate * winters_passed, shaft.height) {
        grid[shaft.top + cell].add(at)
      }

      for cell in 0..min(rising.start + rising.rate * winters_passed, shaft.height) {
        grid[shaft.top + shaft.height - 1 - cell].add(at)
      }
    }

    for row, cells in grid { readings.push(Reading { winter, row, total: cells.size }) }
  }

  readings
}

test "a new cave follows its plan, and its totals match a painted model" {
  set_time_limit(120s)
  for size in CaveSize.all {
    for seed in 0..8 {
      puzzle = generate(size.plan, seed)
      shafts = puzzle.surveys.shafts
      rows = count_rows(shafts)
      expect shafts.size == size.plan.pillars.size and rows <= size.plan.rows
      expect shafts.any(shaft => shaft.top == 0)
      expect shafts.count(shaft => shaft.known_pillar is not none)
        == size.plan.pillars.count(pillar => pillar is not none)
      expect puzzle.answer.all(it => not it.is_pillar(:second) or it.shaft.known_pillar is not none)
      expect puzzle.surveys.readings == painted_readings(puzzle.answer, rows)
    }
  }
}

test "a seed always gives the same cave, and another seed gives another" {
  expect generate(CaveSize.small.plan, 7).answer == generate(CaveSize.small.plan, 7).answer
  expect generate(CaveSize.small.plan, 7).answer != generate(CaveSize.small.plan, 8).answer
}

// If this fails, links that people have shared, and their saved sketches, lead to other caves.
test "a seed gives the cave that it always has" {
  totals = generate(CaveSize.small.plan, 7).surveys.readings.map(reading => "{reading.total}")
  expect totals.join("") == "122111000222312332112433331234322444333"
}
