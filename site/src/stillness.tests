// The cave stays still under a drag, though the notebook's words change as it goes.
import test_tabs { BrowserTab, css, wait }
import ./tests/helpers/play { place_starts }
import ./tests/helpers/pointer { point_at_cell, slide_to_cell, tap_cell, touch_cell, whole_page }
import ./tests/helpers/saves { saved_text }
import ./tests/helpers/screen { tip }
import ./tests/helpers/windows { on_its_side, open_window, upright }

with test_tabs

test "at the foot of the page, a tip that's dragged with a waver lands where it was put" {
  tab = open_window(upright, cave: "1")
  for cell in ["B2", "C4"] { tap_cell(tab, cell, within: whole_page) }

  tab.scroll_by(css("html"), 0.0, 2000.0)
  wait(1s)
  before = tab.bounding_box(css(".cave"))
  touch_cell(tab, "C11", within: whole_page)
  expect before.y < 0.0 and tab.bounding_box(css(".cave")) == before
  slide_to_cell(tab, "C9", within: whole_page)
  for waver in 1..=each(3, 4) {
    expect tab.bounding_box(css(".cave")) == before
    slide_to_cell(tab, "C9", down: F64(waver % 2), within: whole_page)
  }

  tab.finger_up()
  wait(200ms)
  expect tab.bounding_box(css(".cave")) == before and tip(tab, "C rising") == "3"
  expect tab.texts(css(".matched dd"))[0] == "11 of 11 rows"
}

// Drags in column C, with the page scrolled to `slack` pixels from its foot, or as near to that
// as leaves the rows in view.
fn expect_still_drag(tab: BrowserTab, rows: [Int], slack: F64) {
  tab.scroll_by(css("aside"), 0.0, 2000.0)
  wait(500ms)
  highest = tab.bounding_box(css("#row-{(rows.min() else panic("there's no row")) - 1}"))
  tab.scroll_by(whole_page, 0.0, min(-slack, highest.y))
  wait(500ms)
  point_at_cell(tab, "C{rows[0]}", within: whole_page)
  (before, saved) = (tab.bounding_box(css(".cave")), saved_text(tab))
  tab.pointer_down()
  for row in rows {
    point_at_cell(tab, "C{row}", within: whole_page)
    wait(100ms)
    expect tab.bounding_box(css(".cave")) == before
  }

  tab.pointer_up()
  wait(250ms)
  expect tab.bounding_box(css(".cave")) == before
  expect saved_text(tab) != saved
}

test "no drag moves the cave, whatever it does to the notebook and wherever the page is scrolled" {
  set_time_limit(120s)
  tab = open_window(each(upright, (320, 568), on_its_side, (900, 500), (1366, 650)), cave: "1")
  slack = each(0.0, 10.0, 120.0)
  tab.set_frame_rate(10)
  place_starts(tab)

  // These change the advice, to and fro.
  expect_still_drag(tab, [9, 8, 9, 8], slack)
  expect_still_drag(tab, [8, 9], slack)

  // These put a hint away, with a pen and then with a tip.
  for key in ["i", "h", "1"] { tab.press(key) }
  expect_still_drag(tab, [8, 7], slack)
  for key in ["t", "h", "2"] { tab.press(key) }
  expect_still_drag(tab, [7, 8], slack)

  // This one wins.
  for spike in ["B hanging", "C hanging"] { tab.press_in("{spike} tip", "up") }
  tab.press_in("B rising tip", "up")
  expect_still_drag(tab, [8, 7], slack)
  expect tab.is_visible("Solved")
}
