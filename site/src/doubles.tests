// A double press on something that goes away at the first press, and uncovers the page beneath.
import test_tabs { BrowserTab, css, open_tab, wait }
import ./reading { drag_rows, tip }

with test_tabs

fn click_twice(tab: BrowserTab, target: Str) {
  tab.hover(target)
  for _ in 0..2 {
    tab.pointer_down()
    tab.pointer_up()
    wait(250ms)
  }
}

test "a double click on a card just opens its cave, and a click a second later is a move" {
  tab = open_tab("/?cave=1")
  tab.click("Caves")
  click_twice(tab, css("a[href$='cave=8']"))
  expect tab.address() == "/?cave=8" and tip(tab, "E hanging") == "1" and tab.is_disabled("Undo")
  wait(500ms)
  drag_rows(tab, "E", 9, 9)
  expect tip(tab, "E hanging") == "3"
}
