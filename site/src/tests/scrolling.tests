// The page scrolls to show a step, a new cave or a win, and stays still under a drag.
import test_tabs { BoundingBox, BrowserTab, css, open_tab, role, wait }
import ../rules/cave { Cave }
import ../rules/samples { solved_work }
import ./helpers/play { place_starts, solve_by_hints }
import ./helpers/pointer {
  middle_of, point_at_cell, shaft_of, slide_to_cell, tap_cell, touch_cell, whole_page,
}
import ./helpers/saves { saved_text, store_work }
import ./helpers/screen { spot, tip }
import ./helpers/windows {
  bottom, dock_top, is_above, laptop, on_its_side, open_window, tools_top, upright,
}

with test_tabs

test "on a phone, a hint is scrolled into sight" {
  tab = open_tab("/?cave=11")
  tab.resize(390, 700)
  tab.press("h")
  wait(1s)
  coach = tab.bounding_box(role(:status))
  expect coach.y + coach.height <= 701.0
}

// Whether the cells that a step cites are all above its words, if they fit there with a small
// margin.
fn shows_cited_cells(tab: BrowserTab, room: F64) -> Bool {
  cited = css(".spot:is(.used, .argued)")
  if tab.count(cited) == 0 { return true }
  boxes = tab.bounding_boxes(cited).sorted_by(box => box.y)
  (top, end) = (boxes[0].y, bottom(boxes[boxes.size - 1]))
  (top >= 0.0 and end <= room) or end - top + 12.0 > room
}

test "each step's words and controls are in view on a phone, and so is the row that they cite" {
  set_time_limit(240s)
  (width, height) = each(upright, on_its_side)
  tab = open_window((width, height))
  limit = dock_top(tab)
  while not tab.is_visible("Solved") {
    tab.tap("Hint")
    loop {
      wait(100ms)
      words = tab.bounding_box(role(:status))
      heading = tab.bounding_box(css(".survey.current button"))
      expect is_above(words, limit, width)
        and is_above(tab.bounding_box(css(".walk")), limit, width)
      expect tab.count(css(".column.cited")) == 1
        or tab.bounding_boxes(css(".row-lines .hinted"))
          .all(row => is_above(row, words.y, width) and row.y >= bottom(heading))
      expect shows_cited_cells(tab, words.y)
      if tab.is_disabled("Next step") { break }
      tab.tap("Next step")
    }

    tab.tap("Make that move")
  }
}

test "the long words of cave 1's last hint leave the cells that they cite in view" {
  set_time_limit(120s)
  (width, height) = each(upright, on_its_side)
  tab = open_window((width, height), cave: "1")
  for _ in 0..22 { tab.press("h") }
  tab.scroll_by(css("html"), 0.0, each(0.0, -2000.0, 2000.0))
  wait(1s)
  tab.tap("Hint")
  expect tab.texts(css(".conclusion")) == ["C's rising spike grows by 2 each winter."]

  // They stay in view as the phone is turned.
  for size in [(width, height), on_its_side, upright] {
    tab.resize(size.0, size.1)
    wait(100ms)
    words = tab.bounding_box(role(:status))
    expect is_above(words, dock_top(tab), size.0)
    for cell in ["C4", "C7", "C8", "C9"] {
      expect is_above(tab.bounding_box(spot(cell)), words.y, size.0)
    }
  }
}

fn is_within(box: BoundingBox, height: Int) -> Bool {
  box.y > -1.0 and bottom(box) < F64(height) + 1.0
}

// Cave 7 has the longest step of the charted caves, and cave 12 the most rows.
test "beside the cave, each step is in view whole, and so are the cells that it cites" {
  set_time_limit(240s)
  ((width, height), cave) = each(((900, 500), "12"), ((900, 500), "7"), ((1024, 640), "7"))
  tab = open_window((width, height), cave: cave, has_touch: false)
  tab.set_frame_rate(4)
  while not tab.is_visible("Solved") {
    tab.press("h")
    loop {
      words = tab.bounding_box(css(".coach"))
      expect is_within(words, height) and not words.overlaps(tab.bounding_box(css(".tools")))
      cited = css(".spot:is(.used, .argued), .row-lines .hinted")
      expect tab.count(cited) == 0 or tab.bounding_boxes(cited).all(box => is_within(box, height))
      if tab.is_disabled("Next step") { break }
      tab.press("n")
    }

    tab.press("h")
  }
}

test "a cave that's too tall for the window scrolls by itself, and the next one opens at its roof" {
  tab = open_window((900, 500), cave: "12", has_touch: false)
  tab.set_frame_rate(4)
  (top, masthead) = (tab.bounding_box(css(".board")).y, tab.bounding_box("Caves"))
  tab.scroll_by(css(".stage"), 0.0, 100.0)
  wait(1s)
  expect tab.bounding_box(css(".board")).y == top - 100.0 and tab.bounding_box("Caves") == masthead
  tab.click("Caves")
  tab.click("11. Hall of Teeth")
  expect tab.bounding_box(css(".board")).y == top
}

test "a win shows Next cave and the whole cave, for as long as it grows" {
  set_time_limit(120s)
  (size, cave) = (each(upright, laptop), each("small-193", "11"))
  tab = open_window(size, cave: cave)
  solve_by_hints(tab)
  limit = if size == upright { dock_top(tab) } else { tools_top(tab) }
  for distance in [-2000.0, 2000.0] {
    tab.tap("Undo")
    tab.scroll_by(css("html"), 0.0, distance)
    wait(1s)
    tab.press("ctrl+shift+z")
    for _ in 0..4 {
      wait(1500ms)
      (next, picture) = (tab.bounding_box("Next cave"), tab.bounding_box(css(".cave")))
      expect is_above(next, limit, size.0) and is_above(picture, limit, size.0)
      expect not picture.overlaps(tab.bounding_box(css(".coach")))
      expect tab.count(css(".guess")) == 0 or not tab.bounding_box(css(".guess")).overlaps(next)
    }
  }

  // The next cave opens at the top, and so does this one, though it's solved.
  tab.tap("Next cave")
  wait(1s)
  expect is_above(tab.bounding_box("Caves"), limit, size.0)
  if cave == "11" {
    tab.tap("Caves")
    tab.tap(css("a[href$='cave=11']"))
    wait(1s)
    expect tab.is_visible("Next cave") and is_above(tab.bounding_box("Caves"), limit, size.0)
  }
}

test "a report that names eight spikes can be read whole, and only a phone on its side has to scroll" {
  set_time_limit(120s)
  size = each(upright, on_its_side, laptop)
  tab = open_window(size, cave: "small-193")
  solve_by_hints(tab)
  wait(1s)
  limit = if size == laptop { tools_top(tab) } else { dock_top(tab) }
  expect is_above(tab.bounding_box(css(".cave")), limit, size.0)
  if size == on_its_side {
    tab.scroll_by(css("html"), 0.0, 300.0)
    wait(5s)
  }

  expect is_above(tab.bounding_box(css(".coach")), limit, size.0)
  expect tab.bounding_boxes(css(".report li")).count(box => is_above(box, limit, size.0)) == 3
  expect not ["html", ".coach", ".report"].any(part => tab.overflows_horizontally(css(part)))
}

test "the tap that wins doesn't also press Next cave, which is scrolled to where the finger was" {
  cave = Cave.uncharted(:small, 68)
  var work = solved_work(cave)
  work.sketch.drafts[3].set_start(:rising, 4)
  tab = open_window(upright, cave: cave.id())
  store_work(tab, cave, work)

  (x, y) = middle_of(tab, "D12")
  near_edge = tab.bounding_box(shaft_of("D")).width / 2.0 - 2.0
  tap_cell(tab, "D12", right: near_edge, within: shaft_of("D"))
  wait(1s)
  expect tab.address() == "/?cave=small-68"
  finger = BoundingBox { x: x + near_edge, y, width: 1.0, height: 1.0 }
  expect tab.bounding_box("Next cave").overlaps(finger)
}

test "at the foot of the page, a tip that's dragged with a waver lands where it was put" {
  tab = open_window(upright, cave: "1")
  for cell in ["B2", "C4"] { tap_cell(tab, cell, within: whole_page) }

  tab.scroll_by(css("html"), 0.0, 2000.0)
  wait(1s)
  before = tab.bounding_box(css(".cave"))
  touch_cell(tab, "C11", within: whole_page)
  expect before.y < 0.0 and tab.bounding_box(css(".cave")) == before
  slide_to_cell(tab, "C9", within: whole_page)
  for waver in 1..=each(3, 4) {
    expect tab.bounding_box(css(".cave")) == before
    slide_to_cell(tab, "C9", down: F64(waver % 2), within: whole_page)
  }

  tab.finger_up()
  wait(200ms)
  expect tab.bounding_box(css(".cave")) == before and tip(tab, "C rising") == "3"
  expect tab.texts(css(".matched dd"))[0] == "11 of 11 rows"
}

// Drags in column C, with the page scrolled to `slack` pixels from its foot, or as near to that
// as leaves the rows in view.
fn expect_still_drag(tab: BrowserTab, rows: [Int], slack: F64) {
  tab.scroll_by(css("aside"), 0.0, 2000.0)
  wait(500ms)
  highest = tab.bounding_box(css("#row-{(rows.min() else panic("there's no row")) - 1}"))
  tab.scroll_by(whole_page, 0.0, min(-slack, highest.y))
  wait(500ms)
  point_at_cell(tab, "C{rows[0]}", within: whole_page)
  (before, saved) = (tab.bounding_box(css(".cave")), saved_text(tab))
  tab.pointer_down()
  for row in rows {
    point_at_cell(tab, "C{row}", within: whole_page)
    wait(100ms)
    expect tab.bounding_box(css(".cave")) == before
  }

  tab.pointer_up()
  wait(250ms)
  expect tab.bounding_box(css(".cave")) == before
  expect saved_text(tab) != saved
}

test "no drag moves the cave, whatever it does to the notebook and wherever the page is scrolled" {
  set_time_limit(120s)
  tab = open_window(each(upright, (320, 568), on_its_side, (900, 500), (1366, 650)), cave: "1")
  slack = each(0.0, 10.0, 120.0)
  tab.set_frame_rate(10)
  place_starts(tab)

  // These change the advice, to and fro.
  expect_still_drag(tab, [9, 8, 9, 8], slack)
  expect_still_drag(tab, [8, 9], slack)

  // These put a hint away, with a pen and then with a tip.
  for key in ["i", "h", "1"] { tab.press(key) }
  expect_still_drag(tab, [8, 7], slack)
  for key in ["t", "h", "2"] { tab.press(key) }
  expect_still_drag(tab, [7, 8], slack)

  // This one wins.
  for spike in ["B hanging", "C hanging"] { tab.press_in("{spike} tip", "up") }
  tab.press_in("B rising tip", "up")
  expect_still_drag(tab, [8, 7], slack)
  expect tab.is_visible("Solved")
}
