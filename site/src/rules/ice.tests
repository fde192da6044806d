const column = Column {
  shaft: Shaft { top: 1, height: 8 },
  hanging: Spike { start: 2, rate: 1 },
  rising: Spike { start: 1, rate: 3 },
}

fn icy_rows(winter: Winter) -> List<Int> {
  List.filled_by(12, row => row).filter(row => column.has_ice(winter, row))
}

test "each spike grows by its own rate until the two meet" {
  expect icy_rows(:first) == [1, 2, 8]
  expect icy_rows(:second) == [1, 2, 3, 5, 6, 7, 8]
  expect icy_rows(:third) == [1, 2, 3, 4, 5, 6, 7, 8]
  expect column.joins_in() == :third
}

test "between surveys, spikes gain one whole cell at a time and stop where they meet" {
  var hanging = List<Int>(), rising = List<Int>()
  for tick in 0..=last_tick {
    hanging.push(column.length(:hanging, tick))
    rising.push(column.length(:rising, tick))
  }

  expect hanging == [2, 2, 2, 2, 2, 2, 3, 3, 3, 3, 3, 3, 3]
  expect rising == [1, 1, 2, 2, 3, 3, 4, 4, 5, 5, 5, 5, 5]
}

test "spikes that only touch are a pillar" {
  touching = Column { ..column, shaft: Shaft { top: 0, height: 7 } }
  expect touching.joins_in() == :second
  expect Column { ..column, shaft: Shaft { top: 0, height: 12 } }.joins_in() is none
}

test "a fast spike doesn't stop short and wait for a slow one" {
  // This is column A of the third cave. The hanging spike's fifth new cell closes it.
  racing = Column {
    shaft: Shaft { top: 3, height: 9 },
    hanging: Spike { start: 1, rate: 3 },
    rising: Spike { start: 2, rate: 1 },
  }

  ticks: List<Tick> = [6, 8, 10, 12]
  expect ticks.map(tick => (racing.length(:hanging, tick), racing.length(:rising, tick)))
    == [(4, 3), (5, 3), (6, 3), (6, 3)]
}
