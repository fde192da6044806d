import ./cave { Cave, Seed }
import ./charts { charts }
import ./draft { Draft }
import ./generator { CaveSize }

fn report_on(cavern: [Column]) -> Report { Report.of(Puzzle.of(cavern) else panic("it's unfair")) }

test "a report has the fastest and the longest spikes, and the ice gained from each end" {
  expect Report.of(Cave.uncharted(:small, 1).puzzle()) == Report {
    fastest: Leaders {
      amount: 2,
      spikes: [(0, :rising), (1, :hanging), (1, :rising), (3, :rising)],
      left_out: [],
    },
    longest: Leaders { amount: 3, spikes: [(1, :rising)], left_out: [] },
    gain: Gain { from_roof: 10, from_floor: 14, from_either: 0, untimed: [] },
  }
}

// The chart gives A and D spikes of 4 cells.
test "a winter 1 pillar is left out, however long its chart makes its spikes" {
  expect report_on(charts[0].cavern) == Report {
    fastest: Leaders { amount: 2, spikes: [(1, :rising), (2, :rising)], left_out: [0, 3] },
    longest: Leaders { amount: 3, spikes: [(2, :hanging), (2, :rising)], left_out: [0, 3] },
    gain: Gain { from_roof: 3, from_floor: 7, from_either: 0, untimed: [] },
  }
}

// The chart has D's rising spike grow by 3. B's two spikes fill its last cell at once.
test "a winter 2 pillar has lengths and a gain, but no rates to share that out by" {
  expect report_on(charts[2].cavern) == Report {
    fastest: Leaders { amount: 3, spikes: [(0, :hanging)], left_out: [3] },
    longest: Leaders { amount: 4, spikes: [(3, :hanging)], left_out: [] },
    gain: Gain { from_roof: 8, from_floor: 5, from_either: 1, untimed: [3] },
  }
}

fn expect_agreement(puzzle: Puzzle) {
  report = Report.of(puzzle)
  ice = Winter.all.map(
    winter => puzzle.surveys.readings.filter(it => it.winter == winter).sum(it => it.total)
  )
  expect report.gain.total() == ice[2] - ice[0]

  // A solved sketch has its own values for whatever wasn't asked.
  expect report_on(puzzle.answer.map(it => Draft.of(it).slowest())) == report
}

test "a charted cave's report agrees with its surveys, and with the player's sketch" {
  expect_agreement(Cave.charted(each(1..13)).puzzle())
}

test "so does a generated cave's" (size: CaveSize, seed: Seed) {
  set_time_limit(120s)
  expect_agreement(Cave.uncharted(size, seed).puzzle())
}
