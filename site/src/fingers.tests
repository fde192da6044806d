// Where a finger's press lands, when other controls are within its reach.
import test_tabs { BrowserTab, css }
import ./rules/cave { Cave }
import ./rules/work { Work }
import ./tests/helpers/pointer { click_cell, slide_to_cell, tap_cell, touch_cell }
import ./tests/helpers/saves { saved_work }
import ./tests/helpers/screen { tip }
import ./tests/helpers/windows { open_window, upright }
import ./views/words { cell_name }

with test_tabs

test "a tap well inside a cell moves that column's tip, and not the next one's" {
  tab = open_window(upright)
  tap_cell(tab, "E5", right: 6.0)
  expect tip(tab, "E hanging") == "5" and tip(tab, "F hanging") == "1"
  tap_cell(tab, "D6", right: -6.0)
  expect tip(tab, "D hanging") == "4" and tip(tab, "C hanging") == "1"
}

// Reads the work that's saved for the widest cave, and then takes back the move, if there was one.
fn take_back(tab: BrowserTab) -> Work {
  saved = saved_work(tab, :charted(11))
  tab.press("ctrl+z")
  saved
}

// A column is 28 pixels wide. Its last pixel is the line between two cells, which the browser may
// give to either, for a mouse too.
test "a tap in any cell does just what a click does there" {
  set_time_limit(300s)
  (tool, reach) = each(("t", 10.0), ("t", 12.0), ("i", 12.0))
  surveys = Cave.charted(11).puzzle().surveys
  tab = open_window(upright)
  tab.press(tool)
  var moves = 0
  for column, shaft in surveys.shafts {
    for row in shaft.top..shaft.bottom() {
      cell = cell_name(column, row)
      for aside in [-reach, reach] {
        click_cell(tab, cell, right: aside)
        clicked = take_back(tab)
        tap_cell(tab, cell, right: aside)
        expect take_back(tab) == clicked
        moves += Int(clicked != Work.blank(surveys))
      }
    }
  }

  // Columns A to G have 69 cells between their tips.
  expect moves == 2 * 69
}

test "a finger on open air scrolls the page, even beside the next column's tip or rates" {
  tab = open_window(upright)
  cell = each("E5", "D13", "D15")
  top = tab.bounding_box(css(".cave")).y
  touch_cell(tab, cell, right: 12.0)
  slide_to_cell(tab, cell, right: 12.0, down: -70.0)
  tab.finger_up()
  expect tab.bounding_box(css(".cave")).y < top and tab.is_disabled("Undo")
}

test "a finger on a tip drags it, even beside the next column's tip or rates" {
  tab = open_window(upright)
  (cell, aside) = each(("D3", -12.0), ("F4", 12.0), ("G4", -12.0), ("E1", 12.0))
  top = tab.bounding_box(css(".cave")).y
  touch_cell(tab, cell, right: aside)
  slide_to_cell(tab, cell, right: aside, down: 46.0)
  tab.finger_up()
  expect tab.bounding_box(css(".cave")).y == top and tip(tab, "{cell[..1]} hanging") == "3"
}
