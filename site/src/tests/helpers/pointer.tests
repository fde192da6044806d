// Aims a mouse or a finger at the cave.
import test_tabs { BrowserTab, css }

// Finds the middle of a row, counted from 1, in a column's shaft. The point may be outside it.
pub fn place(tab: BrowserTab, letter: Str, row: Int) -> (Text, F64, F64) {
  shaft = css("[aria-label='Column {letter}'] .shaft")
  box = tab.bounding_box(shaft)
  line = tab.bounding_box(css(".row-lines div:nth-child({row})"))
  (shaft, box.width / 2.0, line.y + line.height / 2.0 - box.y)
}

pub fn point_at_row(tab: BrowserTab, letter: Str, row: Int) {
  (shaft, x, y) = place(tab, letter, row)
  tab.point_at(shaft, x, y)
}

pub fn drag_rows(tab: BrowserTab, letter: Str, from: Int, to: Int) {
  point_at_row(tab, letter, from)
  tab.pointer_down()
  point_at_row(tab, letter, to)
  tab.pointer_up()
}

// Finds the middle of a cell such as "B4" in the whole cave, so it may be rock.
pub fn middle(tab: BrowserTab, cell: Str) -> (F64, F64) {
  (shaft, x, y) = place(tab, cell[..1], cell[1..].to_int() else panic("the cell has no row"))
  (box, cave) = (tab.bounding_box(shaft), tab.bounding_box(css(".cave")))
  (box.x + x - cave.x, box.y + y - cave.y)
}

// Presses the mouse on the first cell, and lets go on the last.
pub fn draw(tab: BrowserTab, path: [Str]) {
  for at, cell in path {
    (x, y) = middle(tab, cell)
    tab.point_at(css(".cave"), x, y)
    if at == 0 { tab.pointer_down() }
  }

  tab.pointer_up()
}
