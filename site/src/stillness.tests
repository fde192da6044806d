// The cave stays still under a drag, though the notebook's words change as it goes.
import test_tabs { BrowserTab, css, wait }
import ./phones { open_phone, upright }
import ./reading { middle, tip }

with test_tabs

// A step scrolls its target into view, unless that's the whole page.
fn whole_page() -> Text { css("main") }

// Finds the middle of a cell in the whole page.
fn locate(tab: BrowserTab, cell: Str) -> (F64, F64) {
  ((x, y), cave) = (middle(tab, cell), tab.bounding_box(css(".cave")))
  (cave.x + x, cave.y + y - tab.bounding_box(whole_page()).y)
}

test "at the foot of the page, a tip that's dragged with a waver lands where it was put" {
  tab = open_phone(upright, cave: "1")
  for cell in ["B2", "C4"] {
    (x, y) = locate(tab, cell)
    tab.finger_down(whole_page(), x, y)
    tab.finger_up()
  }

  tab.scroll_by(css("html"), 0.0, 2000.0)
  wait(1s)
  before = tab.bounding_box(css(".cave"))
  ((x, from), (_, to)) = (locate(tab, "C11"), locate(tab, "C9"))
  tab.finger_down(whole_page(), x, from)
  expect before.y < 0.0 and tab.bounding_box(css(".cave")) == before
  tab.finger_move(whole_page(), x, to)
  for waver in 1..=each(3, 4) {
    expect tab.bounding_box(css(".cave")) == before
    tab.finger_move(whole_page(), x, to + F64(waver % 2))
  }

  tab.finger_up()
  wait(200ms)
  expect tab.bounding_box(css(".cave")) == before and tip(tab, "C rising") == "3"
  expect tab.texts(css(".matched dd"))[0] == "11 of 11 rows"
}
