// Where a finger's press lands, and whether it drags, draws or scrolls.
import test_tabs { BrowserTab, css, open_tab, wait }
import ../rules/cave { Cave }
import ../rules/work { Work }
import ../views/words { cell_name }
import ./helpers/pointer { click_cell, shaft_of, slide_to_cell, tap_cell, touch_cell }
import ./helpers/saves { saved_work }
import ./helpers/screen { cells, spot, tip }
import ./helpers/windows { bottom, dock_top, is_above, on_its_side, open_window, upright }

with test_tabs

test "a tap well inside a cell moves that column's tip, and not the next one's" {
  tab = open_window(upright)
  tap_cell(tab, "E5", right: 6.0)
  expect tip(tab, "E hanging") == "5" and tip(tab, "F hanging") == "1"
  tap_cell(tab, "D6", right: -6.0)
  expect tip(tab, "D hanging") == "4" and tip(tab, "C hanging") == "1"
}

// Reads the work that's saved for the widest cave, and then takes back the move, if there was one.
fn take_back(tab: BrowserTab) -> Work {
  saved = saved_work(tab, :charted(11))
  tab.press("ctrl+z")
  saved
}

// A column is 28 pixels wide. Its last pixel is the line between two cells, which the browser may
// give to either, for a mouse too.
test "a tap in any cell does just what a click does there" {
  set_time_limit(300s)
  (tool, reach) = each(("t", 10.0), ("t", 12.0), ("i", 12.0))
  surveys = Cave.charted(11).puzzle().surveys
  tab = open_window(upright)
  tab.press(tool)
  var moves = 0
  for column, shaft in surveys.shafts {
    for row in shaft.top..shaft.bottom() {
      cell = cell_name(column, row)
      for aside in [-reach, reach] {
        click_cell(tab, cell, right: aside)
        clicked = take_back(tab)
        tap_cell(tab, cell, right: aside)
        expect take_back(tab) == clicked
        moves += Int(clicked != Work.blank(surveys))
      }
    }
  }

  // Columns A to G have 69 cells between their tips.
  expect moves == 2 * 69
}

test "a finger on open air scrolls the page, even beside the next column's tip or rates" {
  tab = open_window(upright)
  cell = each("E5", "D13", "D15")
  top = tab.bounding_box(css(".cave")).y
  touch_cell(tab, cell, right: 12.0)
  slide_to_cell(tab, cell, right: 12.0, down: -70.0)
  tab.finger_up()
  expect tab.bounding_box(css(".cave")).y < top and tab.is_disabled("Undo")
}

test "a finger on a tip drags it, even beside the next column's tip or rates" {
  tab = open_window(upright)
  (cell, aside) = each(("D3", -12.0), ("F4", 12.0), ("G4", -12.0), ("E1", 12.0))
  top = tab.bounding_box(css(".cave")).y
  touch_cell(tab, cell, right: aside)
  slide_to_cell(tab, cell, right: aside, down: 46.0)
  tab.finger_up()
  expect tab.bounding_box(css(".cave")).y == top and tip(tab, "{cell[..1]} hanging") == "3"
}

test "a tap puts the nearer tip in its cell, but a swipe through the air only scrolls" {
  tab = open_tab("/")
  tab.resize(390, 700)
  tap_cell(tab, "B7")
  expect cells(tab, 2) == "#.....####_"
  touch_cell(tab, "B4")
  slide_to_cell(tab, "B1")
  tab.finger_up()
  expect cells(tab, 2) == "#.....####_"
}

test "with a pen, a finger draws on the cells and scrolls from elsewhere, under the headings" {
  (width, height) = each(upright, on_its_side)
  tab = open_window((width, height))
  tab.tap("Air pen")
  top = tab.bounding_box(css(".board")).y
  tab.finger_down(spot("E6"), 10.0, 10.0)
  tab.finger_move(spot("E4"), 10.0, 10.0)
  tab.finger_up()
  expect tab.count(css(".sheet .air")) == 3 and tab.bounding_box(css(".board")).y == top

  if each(true, false) {
    touch_cell(tab, "H3")
    slide_to_cell(tab, "H3", down: -50.0)
  } else {
    tab.finger_down(css(".winter-second ol"), 10.0, 60.0)
    tab.finger_move(css(".winter-second ol"), 10.0, 10.0)
  }

  tab.finger_up()
  expect tab.count(css(".sheet .air")) == 3 and tab.bounding_box(css(".board")).y < top

  tab.scroll_by(css("html"), 0.0, 200.0)
  wait(1s)
  expect tab.bounding_box(css(".board")).y < 0.0
  expect tab.bounding_boxes(css(".survey button")).count(box => is_above(box, dock_top(tab), width))
    == 3
}

test "a finger can reach the highest and the lowest tips and rates, even with a hint open" {
  set_time_limit(120s)
  tab = open_window(each(upright, on_its_side))
  for spike in ["E hanging", "D rising"] {
    for rate in [1, 3] {
      tab.tap("Hint")
      tab.tap("{spike} rate {rate}")
      expect tab.attribute("{spike} rate {rate}", "aria-pressed") == "false"
    }

    tab.focus("{spike} tip")
    box = tab.bounding_box("{spike} tip")
    expect box.y >= 0.0 and bottom(box) <= dock_top(tab) + 1.0
    column = shaft_of(spike[..1])
    (x, y) = (box.width / 2.0, box.y + box.height / 2.0 - tab.bounding_box(column).y)
    tab.finger_down(column, x, y)
    tab.finger_move(column, x, y + if spike == "E hanging" { 48.0 } else { -48.0 })
    tab.finger_up()
    expect tip(tab, spike) == "3"
  }
}
