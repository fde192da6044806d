// Helpers for the page tests, which read the board back as text and point at its cells.
import json
import test_tabs { BrowserTab, css }
import ./rules/cave { Cave }
import ./rules/progress { Progress }
import ./rules/work { Work }

pub fn saved_work(tab: BrowserTab, cave: Cave) -> Work {
  saved = tab.stored(:local, "three-winters.progress") else json.encode(Progress {})
  json.decode<Progress>(saved).work(cave, cave.puzzle().surveys)
}

// A survey's totals from top to bottom, each with its mark.
pub fn survey(tab: BrowserTab, winter: Str) -> Text {
  tab.texts(css(".survey.winter-{winter} li")).map(text => text.replace(" ", "")).join(" ")
}

// The tinted cells of a column, from row 1 down: # is ice, ? may be ice, . is air and _ is rock.
pub fn cells(tab: BrowserTab, column: Int) -> Text {
  var drawn = ""
  for row in 1..=tab.count(css(".survey.winter-first li")) {
    cell = ".cave .ice-column:nth-child({column}) .cell[data-row='{row}']"
    drawn.add(
      if tab.count(css("{cell}.ice")) > 0 {
        "#"
      } else if tab.count(css("{cell}.maybe")) > 0 {
        "?"
      } else if tab.count(css(cell)) > 0 {
        "."
      } else {
        "_"
      }
    )
  }

  drawn
}

// Finds the middle of a row, counted from 1, in a column's shaft. The point may be outside it.
pub fn place(tab: BrowserTab, letter: Str, row: Int) -> (Text, F64, F64) {
  shaft = css("[aria-label='Column {letter}'] .shaft")
  box = tab.bounding_box(shaft)
  line = tab.bounding_box(css(".row-lines div:nth-child({row})"))
  (shaft, box.width / 2.0, line.y + line.height / 2.0 - box.y)
}

pub fn point_at_row(tab: BrowserTab, letter: Str, row: Int) {
  (shaft, x, y) = place(tab, letter, row)
  tab.point_at(shaft, x, y)
}

pub fn drag_rows(tab: BrowserTab, letter: Str, from: Int, to: Int) {
  point_at_row(tab, letter, from)
  tab.pointer_down()
  point_at_row(tab, letter, to)
  tab.pointer_up()
}

// The length that's shown for a spike, such as "A hanging".
pub fn tip(tab: BrowserTab, spike: Str) -> Text {
  tab.attribute("{spike} tip", "aria-valuenow") else panic("the tip has no length")
}

// The rates that aren't crossed out for a spike, such as "A hanging".
pub fn rates(tab: BrowserTab, spike: Str) -> Text {
  tab.texts(css("[aria-label^='{spike} rate'][aria-pressed=true]")).join(" ")
}

// Puts the first cave's starts right, with the keyboard.
pub fn place_starts(tab: BrowserTab) {
  tab.press_in("B hanging tip", "down")
  for _ in 0..2 {
    tab.press_in("C hanging tip", "down")
    tab.press_in("C rising tip", "up")
  }
}

// Solves the first cave.
pub fn solve(tab: BrowserTab) {
  place_starts(tab)
  for letter in ["B", "C"] {
    for rate in ["hanging rate 2", "hanging rate 3", "rising rate 1", "rising rate 3"] {
      tab.click("{letter} {rate}")
    }
  }
}

// Solves whichever cave is open.
pub fn solve_by_hints(tab: BrowserTab) {
  for _ in 0..200 {
    if tab.is_visible("Solved") { return }
    tab.press("h")
  }

  panic("the hints didn't solve the cave")
}

// A cell such as "B4", on the sheet of notes.
pub fn spot(cell: Str) -> Text { css(".spot[data-cell={cell}]") }

// Presses a cell with the "Ice" or the "Air" pen, by the keyboard, and leaves that pen chosen.
pub fn jot(tab: BrowserTab, pen: Str, cell: Str, winter: Int) {
  tab.press("{winter}")
  tab.press_in("{pen} pen", "enter")
  tab.press_in(spot(cell), "enter")
}

// The notes that are drawn in a winter, column by column, as a screen reader is given them but
// without their flags.
pub fn noted(tab: BrowserTab, winter: Int) -> List<Text> {
  tab.press("{winter}")
  drawn = ".spot:has(.sign:not(.given, .proposed))"
  List.filled_by(
    tab.count(css(drawn)),
    at => tab.name_of(css(":nth-child({at + 1} of {drawn})")).replace(", against your sketch", ""),
  )
}

// Finds the middle of a cell such as "B4" in the whole cave, so it may be rock.
pub fn middle(tab: BrowserTab, cell: Str) -> (F64, F64) {
  (shaft, x, y) = place(tab, cell[..1], cell[1..].to_int() else panic("the cell has no row"))
  (box, cave) = (tab.bounding_box(shaft), tab.bounding_box(css(".cave")))
  (box.x + x - cave.x, box.y + y - cave.y)
}

// Presses the mouse on the first cell, and lets go on the last.
pub fn draw(tab: BrowserTab, path: [Str]) {
  for at, cell in path {
    (x, y) = middle(tab, cell)
    tab.point_at(css(".cave"), x, y)
    if at == 0 { tab.pointer_down() }
  }

  tab.pointer_up()
}
