// A mouse that rests on Hint, and clicks again and again.
import test_tabs { BoundingBox, BrowserTab, css, wait }
import ./tests/helpers/pointer { click_in_place }
import ./tests/helpers/screen { rates }
import ./tests/helpers/windows { bottom, open_window }

with test_tabs

// The point is given as shares of the button's width and height.
fn rest_on_hint(tab: BrowserTab, across: F64, down: F64) {
  box = tab.bounding_box("Hint")
  tab.point_at("Hint", across * box.width, down * box.height)
}

fn click_and_wait(tab: BrowserTab) {
  click_in_place(tab)
  wait(500ms)
}

test "eight clicks on either end of Hint show four hints and make them" {
  tab = open_window((1366, 650), cave: "1", has_touch: false)
  tab.set_frame_rate(4)
  rest_on_hint(tab, each(0.85, 0.15), 0.5)
  for _ in 0..8 { click_and_wait(tab) }
  tab.press("1")
  expect tab.texts(css(".tip")) == ["2", "1", "1", "2"]
  expect rates(tab, "B hanging") == "+1" and rates(tab, "B rising") == "+1 +2"
}

test "clicks near an edge of Hint solve the cave, and three too many do nothing" {
  set_time_limit(240s)
  cave = each("1", "12")
  tab = open_window(each((1366, 650), (1280, 720)), cave: cave, has_touch: false)
  tab.set_frame_rate(4)
  rest_on_hint(tab, 0.85, each(0.05, 0.95))
  for _ in 0..120 {
    if tab.is_visible("Solved") { break }
    click_and_wait(tab)
  }

  expect tab.is_visible("Solved")
  for _ in 0..3 { click_and_wait(tab) }
  expect tab.is_visible("Solved") and tab.address() == "/?cave={cave}"
}

// These cover each layout, and the least window that each is used in.
const window_sizes: List<(Int, Int)> = [
  (320, 568), (560, 320), (800, 380), (899, 1200), (900, 500), (1024, 640), (1366, 650),
  (1920, 1080),
]

test "the tools never move, whatever the page shows and wherever it's scrolled" {
  set_time_limit(120s)
  tab = open_window(window_sizes[each(0..8)], cave: "1", has_touch: false)
  tab.set_frame_rate(4)
  tools = tab.bounding_boxes(css(".tools button"))
  var presses = 0
  while not tab.is_visible("Solved") {
    if presses % 5 == 4 {
      tab.scroll_by(css("html"), 0.0, if presses % 2 == 0 { 2000.0 } else { -2000.0 })
    }

    tab.press(["h", "n", "i", "h", "h", "t", "h"][presses % 7])
    presses += 1
    wait(500ms)
    expect tab.bounding_boxes(css(".tools button")) == tools
  }

  // This cave has a shorter remark, and more rows.
  tab.press_in("Next cave", "enter")
  expect tab.is_visible("Fox's Larder") and tab.bounding_boxes(css(".tools button")) == tools
}

fn is_within(box: BoundingBox, height: Int) -> Bool {
  box.y > -1.0 and bottom(box) < F64(height) + 1.0
}

// Cave 7 has the longest step of the charted caves, and cave 12 the most rows.
test "beside the cave, each step is in view whole, and so are the cells that it cites" {
  set_time_limit(240s)
  ((width, height), cave) = each(((900, 500), "12"), ((900, 500), "7"), ((1024, 640), "7"))
  tab = open_window((width, height), cave: cave, has_touch: false)
  tab.set_frame_rate(4)
  while not tab.is_visible("Solved") {
    tab.press("h")
    loop {
      words = tab.bounding_box(css(".coach"))
      expect is_within(words, height) and not words.overlaps(tab.bounding_box(css(".tools")))
      cited = css(".spot:is(.used, .argued), .row-lines .hinted")
      expect tab.count(cited) == 0 or tab.bounding_boxes(cited).all(box => is_within(box, height))
      if tab.is_disabled("Next step") { break }
      tab.press("n")
    }

    tab.press("h")
  }
}

test "a cave that's too tall for the window scrolls by itself, and the next one opens at its roof" {
  tab = open_window((900, 500), cave: "12", has_touch: false)
  tab.set_frame_rate(4)
  (top, masthead) = (tab.bounding_box(css(".board")).y, tab.bounding_box("Caves"))
  tab.scroll_by(css(".stage"), 0.0, 100.0)
  wait(1s)
  expect tab.bounding_box(css(".board")).y == top - 100.0 and tab.bounding_box("Caves") == masthead
  tab.click("Caves")
  tab.click("11. Hall of Teeth")
  expect tab.bounding_box(css(".board")).y == top
}
