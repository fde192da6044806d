// Where a finger's press lands, when other controls are within its reach.
import test_tabs { BrowserTab, css }
import ./phones { open_phone, upright }
import ./reading { middle, tip }

with test_tabs

// Taps so many pixels to the right of a cell's middle.
fn tap_cell(tab: BrowserTab, cell: Str, aside: F64) {
  (x, y) = middle(tab, cell)
  tab.finger_down(css(".cave"), x + aside, y)
  tab.finger_up()
}

test "a tap well inside a cell moves that column's tip, and not the next one's" {
  tab = open_phone(upright)
  tap_cell(tab, "E5", 6.0)
  expect tip(tab, "E hanging") == "5" and tip(tab, "F hanging") == "1"
  tap_cell(tab, "D6", -6.0)
  expect tip(tab, "D hanging") == "4" and tip(tab, "C hanging") == "1"
}
