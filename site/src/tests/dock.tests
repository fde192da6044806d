// The dock stays where it is, even under a mouse that rests on Hint, and no notice covers it.
import test_tabs { BrowserTab, css, open_tab, wait }
import ./helpers/pointer { click_in_place }
import ./helpers/screen { rates }
import ./helpers/windows { bottom, dock_top, on_its_side, open_window, upright }

with test_tabs

// The point is given as shares of the button's width and height.
fn rest_on_hint(tab: BrowserTab, across: F64, down: F64) {
  box = tab.bounding_box("Hint")
  tab.point_at("Hint", across * box.width, down * box.height)
}

fn click_and_wait(tab: BrowserTab) {
  click_in_place(tab)
  wait(500ms)
}

test "eight clicks on either end of Hint show four hints and make them" {
  tab = open_window((1366, 650), cave: "1", has_touch: false)
  tab.set_frame_rate(4)
  rest_on_hint(tab, each(0.85, 0.15), 0.5)
  for _ in 0..8 { click_and_wait(tab) }
  tab.press("1")
  expect tab.texts(css(".tip")) == ["2", "1", "1", "2"]
  expect rates(tab, "B hanging") == "+1" and rates(tab, "B rising") == "+1 +2"
}

test "clicks near an edge of Hint solve the cave, and three too many do nothing" {
  set_time_limit(240s)
  cave = each("1", "12")
  tab = open_window(each((1366, 650), (1280, 720)), cave: cave, has_touch: false)
  tab.set_frame_rate(4)
  rest_on_hint(tab, 0.85, each(0.05, 0.95))
  for _ in 0..120 {
    if tab.is_visible("Solved") { break }
    click_and_wait(tab)
  }

  expect tab.is_visible("Solved")
  for _ in 0..3 { click_and_wait(tab) }
  expect tab.is_visible("Solved") and tab.address() == "/?cave={cave}"
}

// These cover each layout, and the least window that each is used in.
const window_sizes: List<(Int, Int)> = [
  (320, 568), (560, 320), (800, 380), (899, 1200), (900, 500), (1024, 640), (1366, 650),
  (1920, 1080),
]

test "the tools never move, whatever the page shows and wherever it's scrolled" {
  set_time_limit(120s)
  tab = open_window(window_sizes[each(0..8)], cave: "1", has_touch: false)
  tab.set_frame_rate(4)
  tools = tab.bounding_boxes(css(".tools button"))
  var presses = 0
  while not tab.is_visible("Solved") {
    if presses % 5 == 4 {
      tab.scroll_by(css("html"), 0.0, if presses % 2 == 0 { 2000.0 } else { -2000.0 })
    }

    tab.press(["h", "n", "i", "h", "h", "t", "h"][presses % 7])
    presses += 1
    wait(500ms)
    expect tab.bounding_boxes(css(".tools button")) == tools
  }

  // This cave has a shorter remark, and more rows.
  tab.press_in("Next cave", "enter")
  expect tab.is_visible("Fox's Larder") and tab.bounding_boxes(css(".tools button")) == tools
}

test "on a laptop, the notice doesn't cover the slider" {
  tab = open_tab("/?cave=13")
  tab.resize(1280, 800)
  wait(1s)
  for part in [".timeline", ".stops", ".board", ".tools"] {
    expect not tab.bounding_box(css(".toast")).overlaps(tab.bounding_box(css(part)))
  }
}

test "a notice covers neither the controls nor a hint" {
  tab = open_window(each(upright, on_its_side))
  tab.visit("/?cave=13")
  wait(1s)
  expect bottom(tab.bounding_box(css(".toast"))) <= dock_top(tab)
  tab.tap("Hint")
  expect not tab.bounding_box(css(".toast")).overlaps(tab.bounding_box(css(".coach")))
}
