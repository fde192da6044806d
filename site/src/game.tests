// Moves in the first cave.
import test_tabs { open_tab }
import ./tests/helpers/pointer { slide_to_cell, tap_cell, touch_cell }
import ./tests/helpers/screen { cells }

with test_tabs

test "a tap puts the nearer tip in its cell, but a swipe through the air only scrolls" {
  tab = open_tab("/")
  tab.resize(390, 700)
  tap_cell(tab, "B7")
  expect cells(tab, 2) == "#.....####_"
  touch_cell(tab, "B4")
  slide_to_cell(tab, "B1")
  tab.finger_up()
  expect cells(tab, 2) == "#.....####_"
}
