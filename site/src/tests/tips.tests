// Moving a tip, what interrupts that, and what a tip shows.
import test_tabs { css, open_tab }
import ./helpers/play { place_starts }
import ./helpers/pointer { drag_over, point_at_cell, shaft_of, slide_to_cell, touch_cell }
import ./helpers/screen { cells, rates, survey }

with test_tabs

test "dragging a tip sets its start, and the totals follow before it's let go" {
  tab = open_tab("/")
  point_at_cell(tab, "C2")
  tab.pointer_down()
  point_at_cell(tab, "C5")
  expect survey(tab, "first") == "1✓ 2−1 2✓ 3✓ 2+1 2✓ 2✓ 2✓ 3−1 3−1 1✓"
  point_at_cell(tab, "C4")
  tab.pointer_up()
  drag_over(tab, ["C11", "C9"])
  expect cells(tab, 3) == "_###....###"
  expect tab.texts(css(".tip")) == ["1", "1", "3", "3"]
}

test "a tip that's dragged through the other pushes it, and lets it back" {
  tab = open_tab("/")
  drag_over(tab, ["B10", "B7"])
  point_at_cell(tab, "B1")
  tab.pointer_down()
  point_at_cell(tab, "B11")
  expect tab.texts(css(".tip")) == ["9", "1", "1", "1"]
  point_at_cell(tab, "B2")
  tab.pointer_up()
  expect cells(tab, 2) == "##....####_"
}

test "dragging a tip in a later winter sets its rate and leaves its start" {
  tab = open_tab("/")
  tab.click("Winter 2")
  drag_over(tab, ["B9", "B8"])
  expect cells(tab, 2) == "##??...###_" and rates(tab, "B rising") == "+2"
  tab.click("Winter 3")
  expect cells(tab, 2) == "###??#####_"
  tab.click("Winter 1")
  expect cells(tab, 2) == "#........#_"
}

test "the arrow keys move a tip up and down the screen" {
  tab = open_tab("/")
  tab.press_in("B hanging tip", "down")
  tab.press_in("B rising tip", "up")
  tab.press("up")
  tab.press("down")
  expect cells(tab, 2) == "##......##_"
  tab.click("Winter 3")
  expect tab.attribute("C hanging tip", "aria-valuetext") == "at least 3 cells"
  tab.press_in("C hanging tip", "down")
  expect rates(tab, "C hanging") == "+2"
  expect tab.attribute("C hanging tip", "aria-valuetext") == "at least 4 cells"
  tab.click("C rising rate 3")
  expect tab.attribute("C hanging tip", "aria-valuetext") == "5 cells"
}

test "the other mouse button moves nothing" {
  tab = open_tab("/")
  tab.right_click(shaft_of("B"))
  expect cells(tab, 2) == "#........#_"
}

test "Escape puts back a tip that's being dragged" {
  tab = open_tab("/")
  point_at_cell(tab, "B4")
  tab.pointer_down()
  expect cells(tab, 2) == "####.....#_"
  tab.press("escape")
  point_at_cell(tab, "B5")
  tab.pointer_up()
  expect cells(tab, 2) == "#........#_"
}

test "a second finger doesn't steal a drag, and an interrupted touch changes nothing" {
  tab = open_tab("/")
  touch_cell(tab, "B1")
  slide_to_cell(tab, "B3")
  touch_cell(tab, "C11", finger: 2)
  slide_to_cell(tab, "C8", finger: 2)
  tab.finger_up(finger: 2)
  expect cells(tab, 2) == "###......#_" and cells(tab, 3) == "_#........#"
  tab.cancel_touch()
  expect cells(tab, 2) == "#........#_"
}

test "changing the winter, or leaving the window, drops a drag" {
  tab = open_tab("/")
  point_at_cell(tab, "B4")
  tab.pointer_down()
  tab.press("2")
  tab.pointer_up()
  expect tab.is_disabled("Clear")
  point_at_cell(tab, "B4")
  tab.pointer_down()
  tab.hide()
  tab.show()
  tab.pointer_up()
  expect tab.is_disabled("Clear")
}

test "an early pillar has tips only in the winters before it joined" {
  tab = open_tab("/?cave=9")
  expect tab.count("A hanging tip") == 1 and tab.count("G hanging tip") == 0
  tab.click("Winter 2")
  expect tab.count("A hanging tip") == 0 and tab.count("B hanging tip") == 1
  expect cells(tab, 7) == "____########____"
}

test "a tip shows its length only once its rate is settled" {
  tab = open_tab("/")
  tab.click("Winter 2")
  drag_over(tab, ["B9", "B8"])
  expect tab.texts(css(".tip")) == ["?", "3", "?", "?"]
}

test "a tip allows for being cut short by the other spike" {
  tab = open_tab("/")
  place_starts(tab)
  tab.click("Winter 3")

  // In the answer it's 4 cells long, but it would be 5 if the rising spike grew by 1.
  for (rate, told, shown) in [
    ("hanging rate 2", "at least 4 cells", "?"),
    ("hanging rate 3", "at least 4 cells", "?"),
    ("rising rate 1", "4 cells", "4"),
  ] {
    tab.click("C {rate}")
    expect tab.attribute("C hanging tip", "aria-valuetext") == told
    expect tab.texts(css("[aria-label='C hanging tip']")) == [shown]
  }
}

test "a screen reader is given a tip's length, and the longest that it can be" {
  tab = open_tab("/")
  for _ in 0..12 { tab.press_in("B rising tip", "up") }
  expect ["min", "now", "max"].map(it => tab.attribute("B rising tip", "aria-value{it}") else "")
    == ["1", "9", "9"]
}
