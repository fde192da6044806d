// Aims a mouse or a finger at a cell such as "B4", which may be rock. Each step goes to the cell's
// middle, or so many pixels `right` of it or `down` from it.
//
// A step first scrolls the element that it's `within` into view, and fails if something else lies
// over the point. That's the cave, unless a test needs the page to stay where it is.
import test_tabs { BrowserTab, css }

pub const whole_page = css("main")
const the_cave = css(".cave")

// In pixels from the window's top left corner.
pub fn middle_of(tab: BrowserTab, cell: Str) -> (F64, F64) {
  column = tab.bounding_box(shaft_of(cell[..1]))
  row = tab.bounding_box(css(".row-lines div:nth-child({cell[1..]})"))
  (column.x + column.width / 2.0, row.y + row.height / 2.0)
}

pub fn shaft_of(letter: Str) -> Text { css("[aria-label='Column {letter}'] .shaft") }

// The browser's steps measure from the corner of their target.
fn offset_in(tab: BrowserTab, target: Str, cell: Str) -> (F64, F64) {
  ((x, y), box) = (middle_of(tab, cell), tab.bounding_box(target))
  (x - box.x, y - box.y)
}

pub fn point_at_cell(tab: BrowserTab, cell: Str, right: F64 = 0.0, within: Str = the_cave) {
  (x, y) = offset_in(tab, within, cell)
  tab.point_at(within, x + right, y)
}

// Presses the mouse on the first cell, and lets go on the last.
pub fn drag_over(tab: BrowserTab, path: [Str]) {
  for at, cell in path {
    point_at_cell(tab, cell)
    if at == 0 { tab.pointer_down() }
  }

  tab.pointer_up()
}

pub fn click_cell(tab: BrowserTab, cell: Str, right: F64 = 0.0) {
  point_at_cell(tab, cell, right: right)
  click_in_place(tab)
}

pub fn click_in_place(tab: BrowserTab) {
  tab.pointer_down()
  tab.pointer_up()
}

pub fn touch_cell(
  tab: BrowserTab,
  cell: Str,
  right: F64 = 0.0,
  finger: Int = 1,
  within: Str = the_cave,
) {
  (x, y) = offset_in(tab, within, cell)
  tab.finger_down(within, x + right, y, finger: finger)
}

pub fn slide_to_cell(
  tab: BrowserTab,
  cell: Str,
  right: F64 = 0.0,
  down: F64 = 0.0,
  finger: Int = 1,
  within: Str = the_cave,
) {
  (x, y) = offset_in(tab, within, cell)
  tab.finger_move(within, x + right, y + down, finger: finger)
}

pub fn tap_cell(tab: BrowserTab, cell: Str, right: F64 = 0.0, within: Str = the_cave) {
  touch_cell(tab, cell, right: right, within: within)
  tab.finger_up()
}
