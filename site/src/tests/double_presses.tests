// A double press on something that goes away at the first press, and uncovers the page beneath.
import test_tabs { BrowserTab, css, open_tab, wait }
import ./helpers/play { solve_by_hints }
import ./helpers/pointer { click_cell, click_in_place, shaft_of, whole_page }
import ./helpers/saves { saved_text }
import ./helpers/screen { tip }
import ./helpers/windows { laptop, on_its_side, open_window, upright }

with test_tabs

fn click_twice(tab: BrowserTab) {
  for _ in 0..2 {
    click_in_place(tab)
    wait(250ms)
  }
}

test "a double click on a card just opens its cave, and a click a second later is a move" {
  tab = open_tab("/?cave=1")
  tab.click("Caves")
  tab.hover(css("a[href$='cave=8']"))
  click_twice(tab)
  expect tab.address() == "/?cave=8" and tip(tab, "E hanging") == "1" and tab.is_disabled("Undo")
  wait(500ms)
  click_cell(tab, "E9")
  expect tip(tab, "E hanging") == "3"
}

test "after a click on a card, keys and presses elsewhere work at once" {
  tab = open_window(laptop, cave: "1", has_touch: false)
  tab.click("Caves")
  tab.click(css("a[href$='cave=8']"))
  wait(100ms)
  tab.press("2")
  expect tab.value("Time") == "6"
  tab.press("1")
  click_cell(tab, "A3")
  expect tip(tab, "A hanging") == "3" and tab.count(css(".cover")) == 1
}

// The second tap is a little off, as a finger's is.
fn tap_twice(tab: BrowserTab, target: Str) {
  size = tab.bounding_box(target)
  tab.finger_down(target, size.width / 2.0, size.height / 2.0)
  box = tab.bounding_box(target)
  tab.finger_up()
  wait(250ms)
  (x, y) = (box.x + box.width / 2.0 + 5.0, box.y + box.height / 2.0 - 5.0)
  tab.finger_down(whole_page, x, y - tab.bounding_box(whole_page).y)
  tab.finger_up()
}

// Presses twice, and expects that the second press did nothing at all.
fn press_twice(tab: BrowserTab, target: Str, by_touch: Bool) {
  saved = saved_text(tab)
  tool = tab.attribute(css(".pens [aria-pressed=true]"), "aria-label")
  if by_touch {
    tap_twice(tab, target)
  } else {
    tab.hover(target)
    click_twice(tab)
  }

  wait(1s)
  expect saved_text(tab) == saved and tab.is_disabled("Undo")
  expect tab.count(css("dialog")) == 0 and tab.is_visible("Hint") and tab.value("Time") == "0"
  expect tab.attribute(css(".pens [aria-pressed=true]"), "aria-label") == tool
}

test "a double press on anything in Caves that opens a cave does nothing else" {
  set_time_limit(240s)
  (size, by_touch) = each((laptop, false), (upright, true))
  tab = open_window(size, cave: "small-7")
  tab.set_frame_rate(4)
  tab.press_in("A hanging tip", "down")
  tab.press(each("t", "i"))
  for number in 1..=12 {
    tab.press_in("Caves", "enter")
    press_twice(tab, css("a[href$='cave={number}']"), by_touch)
    expect tab.address() == "/?cave={number}" and tab.is_disabled("Clear")
  }

  for name in ["small", "medium", "large"] {
    tab.press_in("Caves", "enter")
    press_twice(tab, "New {name} cave", by_touch)
    expect tab.address().starts_with("/?cave={name}-") and tab.is_disabled("Clear")
  }

  tab.press_in("Caves", "enter")
  press_twice(tab, css(".unfinished a"), by_touch)
  expect tab.address() == "/?cave=small-7" and tip(tab, "A hanging") == "2"
}

// On a phone on its side, the next cave has a cell where the button was.
test "a double press on Next cave does nothing else" {
  set_time_limit(120s)
  by_touch = each(false, true)
  tab = open_window(on_its_side)
  tab.set_frame_rate(4)
  solve_by_hints(tab)
  wait(1s)
  press_twice(tab, "Next cave", by_touch)
  expect tab.address() == "/?cave=12"
}

test "a double click beside a dialog only closes it" {
  tab = open_window(on_its_side)
  cell = tab.bounding_box(shaft_of("A"))
  tab.click("Help")
  box = tab.bounding_box(css("dialog"))
  tab.point_at(css("dialog"), cell.x + 10.0 - box.x, cell.y + 40.0 - box.y)
  click_twice(tab)
  expect tab.count(css("dialog")) == 0 and tab.is_disabled("Undo")
}
