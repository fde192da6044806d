// Moves in the first cave, whose answer is at the top of app.tests.
import test_tabs { css, open_tab }
import ./reading { cells, drag_rows, place, point_at_row, survey }

with test_tabs

test "dragging a tip sets its start, and the totals follow before it's let go" {
  tab = open_tab("/")
  point_at_row(tab, "B", 2)
  tab.pointer_down()
  point_at_row(tab, "B", 5)
  expect survey(tab, "first") == "1✓ 2−1 1✓ 1✓ 0+1 0✓ 0✓ 0✓ 1−1 2−1 1✓"
  point_at_row(tab, "B", 4)
  tab.pointer_up()
  drag_rows(tab, "B", 11, 9)
  expect cells(tab, 2) == "_###....###"
  expect tab.texts(css(".tip")) == ["1", "1", "3", "3"]
}

test "a tip that's dragged through the other pushes it, and lets it back" {
  tab = open_tab("/")
  drag_rows(tab, "A", 10, 7)
  point_at_row(tab, "A", 1)
  tab.pointer_down()
  point_at_row(tab, "A", 11)
  expect tab.texts(css(".tip")) == ["9", "1", "1", "1"]
  point_at_row(tab, "A", 2)
  tab.pointer_up()
  expect cells(tab, 1) == "##....####_"
}

test "dragging a tip in a later winter sets its rate and leaves its start" {
  tab = open_tab("/")
  tab.click("Winter 2")
  drag_rows(tab, "A", 9, 8)
  expect cells(tab, 1) == "##??...###_"
  tab.click("Winter 3")
  expect cells(tab, 1) == "###??#####_"
  tab.click("Winter 1")
  expect cells(tab, 1) == "#........#_"
}

test "Escape puts back a tip that's being dragged" {
  tab = open_tab("/")
  point_at_row(tab, "A", 4)
  tab.pointer_down()
  expect cells(tab, 1) == "####.....#_"
  tab.press("escape")
  point_at_row(tab, "A", 5)
  tab.pointer_up()
  expect cells(tab, 1) == "#........#_"
}

test "a second finger doesn't steal a drag, and an interrupted touch changes nothing" {
  tab = open_tab("/")
  (shaft, x, y) = place(tab, "A", 1)
  tab.finger_down(shaft, x, y)
  tab.finger_move(shaft, x, place(tab, "A", 3).2)
  other = place(tab, "B", 11)
  tab.finger_down(other.0, other.1, other.2, finger: 2)
  tab.finger_move(other.0, other.1, place(tab, "B", 8).2, finger: 2)
  tab.finger_up(finger: 2)
  expect cells(tab, 1) == "###......#_" and cells(tab, 2) == "_#........#"
  tab.cancel_touch()
  expect cells(tab, 1) == "#........#_"
}

test "the arrow keys move a tip up and down the screen" {
  tab = open_tab("/")
  tab.press_in("A hanging tip", "down")
  tab.press_in("A rising tip", "up")
  tab.press("up")
  tab.press("down")
  expect cells(tab, 1) == "##......##_"
  tab.click("Winter 3")
  expect tab.attribute("B hanging tip", "aria-valuetext") == "at least 3 cells"
  tab.press_in("B hanging tip", "down")
  expect tab.attribute("B hanging tip", "aria-valuetext") == "5 cells"
}

test "an early pillar has tips only in the winters before it joined" {
  tab = open_tab("/?cave=9")
  expect tab.count("A hanging tip") == 1 and tab.count("G hanging tip") == 0
  tab.click("Winter 2")
  expect tab.count("A hanging tip") == 0 and tab.count("B hanging tip") == 1
  expect cells(tab, 7) == "____########____"
}
