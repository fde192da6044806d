// Moves in the first cave.
import test_tabs { css, open_tab }
import ./tests/helpers/pointer { point_at_cell, slide_to_cell, tap_cell, touch_cell }
import ./tests/helpers/screen { cells }

with test_tabs

test "going back to a smaller cave drops the drag and the hint" {
  tab = open_tab("/")
  tab.click("Caves")
  tab.click("12. The Cathedral")
  tab.click("Hint")
  point_at_cell(tab, "H8")
  tab.pointer_down()
  always(() => tab.count(css(".cave")) == 1 and tab.count(css(".coach")) == 1, () => tab.back())
  tab.pointer_up()
  expect tab.is_visible("The Porch") and tab.is_visible("Hint") and tab.is_disabled("Clear")
}

test "a tap puts the nearer tip in its cell, but a swipe through the air only scrolls" {
  tab = open_tab("/")
  tab.resize(390, 700)
  tap_cell(tab, "B7")
  expect cells(tab, 2) == "#.....####_"
  touch_cell(tab, "B4")
  slide_to_cell(tab, "B1")
  tab.finger_up()
  expect cells(tab, 2) == "#.....####_"
}
