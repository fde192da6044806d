// A mouse that rests on Hint, and clicks again and again.
import test_tabs { BrowserTab, css, open_blank_tab, wait }
import ./reading { rates }

with test_tabs

fn open_window(size: (Int, Int), cave: Str) -> BrowserTab {
  tab = open_blank_tab()
  tab.resize(size.0, size.1)
  tab.visit("/?cave={cave}")
  tab.set_frame_rate(4)
  tab
}

// The point is given as shares of the button's width and height.
fn rest_on_hint(tab: BrowserTab, across: F64, down: F64) {
  box = tab.bounding_box("Hint")
  tab.point_at("Hint", across * box.width, down * box.height)
}

fn click_in_place(tab: BrowserTab) {
  tab.pointer_down()
  tab.pointer_up()
  wait(500ms)
}

test "eight clicks on either end of Hint show four hints and make them" {
  tab = open_window((1366, 650), "1")
  rest_on_hint(tab, each(0.85, 0.15), 0.5)
  for _ in 0..8 { click_in_place(tab) }
  tab.press("1")
  expect tab.texts(css(".tip")) == ["2", "1", "1", "2"]
  expect rates(tab, "B hanging") == "+1" and rates(tab, "B rising") == "+1 +2"
}

test "clicks near an edge of Hint solve the cave, and three too many do nothing" {
  set_time_limit(240s)
  cave = each("1", "12")
  tab = open_window(each((1366, 650), (1280, 720)), cave)
  rest_on_hint(tab, 0.85, each(0.05, 0.95))
  for _ in 0..120 {
    if tab.is_visible("Solved") { break }
    click_in_place(tab)
  }

  expect tab.is_visible("Solved")
  for _ in 0..3 { click_in_place(tab) }
  expect tab.is_visible("Solved") and tab.address() == "/?cave={cave}"
}
