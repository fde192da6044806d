// The field report, as the Solved box words it.
import test_tabs { BrowserTab, css, open_tab, role }
import ../rules/cave { Cave }
import ../rules/ice { Side, all_rates }
import ../views/words { spike_name }
import ./helpers/play { solve_by_hints }
import ./helpers/saves { saved_text }

with test_tabs

fn lines(tab: BrowserTab) -> List<Text> { tab.texts(css(".coach.solved .report li")) }

fn report_on(id: Str) -> List<Text> {
  tab = open_tab("/?cave={id}")
  solve_by_hints(tab)
  lines(tab)
}

// The cave mustn't have an early pillar.
fn solve_by_hand(tab: BrowserTab, cave: Cave) {
  for at, column in cave.puzzle().answer {
    for side in Side.all {
      (name, spike) = (spike_name(at, side), column.spike(side))
      for _ in 1..spike.start {
        tab.press_in("{name} tip", if side == :hanging { "down" } else { "up" })
      }

      for rate in all_rates {
        if rate != spike.rate { tab.click("{name} rate {rate}") }
      }
    }
  }
}

test "a solved cave reports its fastest spike, its longest, and the ice that it gained" {
  expect report_on("small-4") == [
    "Fastest: B's hanging spike, at 3 cells a winter.",
    "Longest in winter 1: A's rising spike, at 3 cells.",
    "Gained from winter 1 to 3: 22 cells of ice, 12 from the roof and 10 from the floor.",
  ]
}

test "a tie names every spike, from left to right and hanging before rising" {
  expect report_on("small-1") == [
    "Fastest: A's rising, B's hanging, B's rising and D's rising spikes, at 2 cells a winter.",
    "Longest in winter 1: B's rising spike, at 3 cells.",
    "Gained from winter 1 to 3: 24 cells of ice, 10 from the roof and 14 from the floor.",
  ]
  expect report_on("small-193") == [
    "Fastest: A's hanging, A's rising, B's hanging, B's rising, C's hanging, C's rising, D's hanging and D's rising spikes, at 1 cell a winter.",
    "Longest in winter 1: D's hanging and D's rising spikes, at 4 cells.",
    "Gained from winter 1 to 3: 16 cells of ice, 8 from the roof and 8 from the floor.",
  ]
}

test "each line names the early pillars that it sets aside" {
  set_time_limit(120s)
  expect report_on("1") == [
    "Fastest: B's rising and C's rising spikes, at 2 cells a winter, not counting early pillars A and D.",
    "Longest in winter 1: C's hanging and C's rising spikes, at 3 cells, not counting early pillars A and D.",
    "Gained from winter 1 to 3: 10 cells of ice, 3 from the roof and 7 from the floor.",
  ]

  // A closed in winter 2, and G was a pillar from the start.
  expect report_on("9") == [
    "Fastest: B's hanging and C's hanging spikes, at 3 cells a winter, not counting early pillars A and G.",
    "Longest in winter 1: A's rising spike, at 4 cells, not counting early pillar G.",
    "Gained from winter 1 to 3: 30 cells of ice, 16 from the roof, 11 from the floor and 3 from one or the other in early pillar A.",
  ]
}

test "the report is the same by hand and by hints, all along the slider, and after a reload" {
  set_time_limit(120s)
  expected: List<Text> = [
    "Fastest: A's hanging spike, at 3 cells a winter.",
    "Longest in winter 1: C's rising spike, at 4 cells.",
    "Gained from winter 1 to 3: 24 cells of ice, 14 from the roof and 10 from the floor.",
  ]
  expect report_on("small-68") == expected

  tab = open_tab("/?cave=small-68", browser: "other")
  solve_by_hand(tab, :uncharted(:small, 68))
  saved = saved_text(tab)
  for tick in 0..=12 {
    tab.type("Time", "{tick}")
    expect lines(tab) == expected
  }

  tab.reload()
  expect lines(tab) == expected
  expect saved_text(tab) == saved and tab.address() == "/?cave=small-68"
}

// This would find a report that's hidden from the eye, too.
fn has_report(tab: BrowserTab) -> Bool { tab.count(css(".report")) > 0 }

test "there's a report for just as long as the cave is solved" {
  set_time_limit(120s)
  tab = open_tab("/?cave=small-4")
  while not tab.is_visible("Solved") {
    expect not has_report(tab)
    tab.press("h")
  }

  report = lines(tab)
  expect has_report(tab) and tab.has_text(role(:status), report[0])
  tab.click("Undo")
  expect not has_report(tab)
  tab.click("Redo")
  expect lines(tab) == report
  tab.click("Clear")
  expect not has_report(tab)
  expect saved_text(tab)?.contains(`"solved":["small-4"]`) == true

  solve_by_hand(tab, :uncharted(:small, 4))
  expect lines(tab) == report
  tab.click("Next cave")
  expect not has_report(tab)
}

test "the report goes when another tab opens the cave again" {
  (tab, other) = (open_tab("/?cave=1"), open_tab("/?cave=1"))
  solve_by_hints(other)
  expect has_report(tab)
  other.click("Undo")
  expect not has_report(tab)
}
