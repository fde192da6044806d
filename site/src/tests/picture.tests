// The picture, as the browser has drawn it against the numbered rows.
import test_tabs { BoundingBox, BrowserTab, css, open_tab }
import ./helpers/play { place_starts, solve, solve_by_hints }
import ./helpers/pointer { point_at_cell }

with test_tabs

// How many rows lie above a height on the screen, to the nearest half.
fn rows_above(tab: BrowserTab, y: F64) -> F64 {
  first = tab.bounding_box(css(".row-lines div:first-child"))
  ((y - first.y) / first.height * 2.0).round() / 2.0
}

fn drawn(tab: BrowserTab, column: Int, part: Str) -> BoundingBox {
  tab.bounding_box(css(".cave .ice-column:nth-child({column}) {part}"))
}

test "spikes end at their last sure cell, and outlines at the last that they could reach" {
  tab = open_tab("/")
  place_starts(tab)
  tab.click("Winter 2")
  tab.click("B hanging rate 3")
  tab.click("C rising rate 1")
  hanging = drawn(tab, 2, ".hanging .winter-second")
  outline = drawn(tab, 2, ".hanging .ghost-spike")
  expect rows_above(tab, hanging.y + hanging.height) == 3.0
  expect rows_above(tab, outline.y + outline.height) == 4.0
  expect rows_above(tab, drawn(tab, 3, ".rising .winter-first").y) == 8.0
  expect rows_above(tab, drawn(tab, 3, ".rising .winter-second").y) == 6.0

  handles = tab.bounding_boxes(css(".tip")).map(box => rows_above(tab, box.y + box.height / 2.0))
  expect handles == [2.5, 8.5, 4.5, 6.5]
}

test "an outline goes as far as its spike could if the other were slow" {
  tab = open_tab("/")
  place_starts(tab)
  tab.click("Winter 3")
  hanging = drawn(tab, 2, ".hanging .ghost-spike")
  expect rows_above(tab, hanging.y + hanging.height) == 7.0
  expect rows_above(tab, drawn(tab, 2, ".rising .ghost-spike").y) == 3.0
}

test "each total is level with its row" {
  tab = open_tab("/?cave=12")
  for row, box in tab.bounding_boxes(css(".survey.winter-third li")) {
    expect rows_above(tab, box.y) == F64(row)
  }
}

test "a solved cave's card shows it fully grown" {
  tab = open_tab("/")
  solve(tab)
  tab.click("Caves")
  expect tab.count(css("dialog .lit")) == 1
  expect tab.count(css("dialog .lit .pillar.joined")) == 3
}

test "the row under the pointer is the one that's lit" {
  tab = open_tab("/")
  for row in [1, 6, 10] {
    point_at_cell(tab, "B{row}")
    expect tab.texts(css(".row-lines .pointed")) == ["{row}"]
  }
}

test "a known pillar's outline is due from its own winter, and a pillar has that winter's color" {
  // G is known to join in winter 1, A in winter 2 and C in winter 3.
  tab = open_tab("/?cave=9")
  for winter in 1..=3 {
    tab.click("Winter {winter}")
    expect tab.count(css(".cave .known-pillar.due")) == winter
  }

  expect tab.count(css(".cave .ice-column:nth-child(7) .pillar.joined.winter-first")) == 1
  expect tab.count(css(".cave .ice-column:nth-child(1) .pillar.joined.winter-second")) == 1
}

const guess_words = "Striped growth is a guess. Nobody knows how fast a winter 2 pillar closed."

test "a winter 2 pillar's new ice is marked as a guess, but only between the first two surveys" {
  tab = open_tab("/?cave=3")
  solve_by_hints(tab)
  for tick in 0..=12 {
    tab.type("Time", "{tick}")
    expect tab.is_visible(guess_words) == (1 <= tick <= 5)

    // At +3, D's last cell takes a third of a winter to fill.
    expect tab.count(css(".made-up")) == Int(2 <= tick <= 5)
  }

  tab.type("Time", "3")
  mark = drawn(tab, 4, ".made-up")
  expect rows_above(tab, mark.y) == 8.0 and rows_above(tab, mark.y + mark.height) == 9.0
}

test "a cave with no winter 2 pillar has no guess to mark" {
  tab = open_tab("/?cave={each(1, 2)}")
  solve_by_hints(tab)
  for tick in 0..=12 {
    tab.type("Time", "{tick}")
    expect tab.count(css(".made-up")) == 0 and not tab.is_visible(guess_words)
  }
}
