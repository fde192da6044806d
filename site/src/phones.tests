// A phone that's upright and one that's on its side, mostly with the widest and tallest cave.
import test_tabs { BoundingBox, BrowserTab, css, role, wait }
import ./rules/cave { Cave }
import ./rules/samples { solved_work }
import ./tests/helpers/play { solve_by_hints }
import ./tests/helpers/pointer { middle_of, shaft_of, slide_to_cell, tap_cell, touch_cell }
import ./tests/helpers/saves { store_work }
import ./tests/helpers/screen { spot, tip }
import ./tests/helpers/windows {
  bottom, dock_top, is_above, laptop, on_its_side, open_window, tools_top, upright,
}

with test_tabs

test "a phone opens on ten rows or more, and keeps its controls in view as it scrolls" {
  (width, height) = each(upright, on_its_side)
  tab = open_window((width, height))
  for part in [".row-lines div", ".winter-first li", ".winter-second li", ".winter-third li"] {
    expect tab.bounding_boxes(css(part)).count(box => is_above(box, dock_top(tab), width)) >= 10
  }

  for distance in [0.0, 200.0, 2000.0] {
    tab.scroll_by(css("html"), 0.0, distance)
    wait(1s)
    controls = ["Hint", "Undo", "Time", "Move tips", "Ice pen", "Air pen"].map(
      name => tab.bounding_box(name)
    )
    expect controls.all(box => is_above(box, F64(height), width))
    expect not controls[2].overlaps(tab.bounding_box(css(".tools")))
    expect not tab.bounding_box(css(".stops")).overlaps(tab.bounding_box(css(".pens")))
    expect not tab.overflows_horizontally(css("html"))
  }

  expect tab.bounding_box(css(".board")).y < 0.0
  expect is_above(tab.bounding_box(css("aside > dl:last-child")), dock_top(tab), width)
}

// Whether the cells that a step cites are all above its words, if they fit there with a small
// margin.
fn shows_cited_cells(tab: BrowserTab, room: F64) -> Bool {
  cited = css(".spot:is(.used, .argued)")
  if tab.count(cited) == 0 { return true }
  boxes = tab.bounding_boxes(cited).sorted_by(box => box.y)
  (top, end) = (boxes[0].y, bottom(boxes[boxes.size - 1]))
  (top >= 0.0 and end <= room) or end - top + 12.0 > room
}

test "each step's words and controls are in view on a phone, and so is the row that they cite" {
  set_time_limit(240s)
  (width, height) = each(upright, on_its_side)
  tab = open_window((width, height))
  limit = dock_top(tab)
  while not tab.is_visible("Solved") {
    tab.tap("Hint")
    loop {
      wait(100ms)
      words = tab.bounding_box(role(:status))
      heading = tab.bounding_box(css(".survey.current button"))
      expect is_above(words, limit, width)
        and is_above(tab.bounding_box(css(".walk")), limit, width)
      expect tab.count(css(".column.cited")) == 1
        or tab.bounding_boxes(css(".row-lines .hinted"))
          .all(row => is_above(row, words.y, width) and row.y >= bottom(heading))
      expect shows_cited_cells(tab, words.y)
      if tab.is_disabled("Next step") { break }
      tab.tap("Next step")
    }

    tab.tap("Make that move")
  }
}

test "the long words of cave 1's last hint leave the cells that they cite in view" {
  set_time_limit(120s)
  (width, height) = each(upright, on_its_side)
  tab = open_window((width, height), cave: "1")
  for _ in 0..22 { tab.press("h") }
  tab.scroll_by(css("html"), 0.0, each(0.0, -2000.0, 2000.0))
  wait(1s)
  tab.tap("Hint")
  expect tab.texts(css(".conclusion")) == ["C's rising spike grows by 2 each winter."]

  // They stay in view as the phone is turned.
  for size in [(width, height), on_its_side, upright] {
    tab.resize(size.0, size.1)
    wait(100ms)
    words = tab.bounding_box(role(:status))
    expect is_above(words, dock_top(tab), size.0)
    for cell in ["C4", "C7", "C8", "C9"] {
      expect is_above(tab.bounding_box(spot(cell)), words.y, size.0)
    }
  }
}

test "with a pen, a finger draws on the cells and scrolls from elsewhere, under the headings" {
  (width, height) = each(upright, on_its_side)
  tab = open_window((width, height))
  tab.tap("Air pen")
  top = tab.bounding_box(css(".board")).y
  tab.finger_down(spot("E6"), 10.0, 10.0)
  tab.finger_move(spot("E4"), 10.0, 10.0)
  tab.finger_up()
  expect tab.count(css(".sheet .air")) == 3 and tab.bounding_box(css(".board")).y == top

  if each(true, false) {
    touch_cell(tab, "H3")
    slide_to_cell(tab, "H3", down: -50.0)
  } else {
    tab.finger_down(css(".winter-second ol"), 10.0, 60.0)
    tab.finger_move(css(".winter-second ol"), 10.0, 10.0)
  }

  tab.finger_up()
  expect tab.count(css(".sheet .air")) == 3 and tab.bounding_box(css(".board")).y < top

  tab.scroll_by(css("html"), 0.0, 200.0)
  wait(1s)
  expect tab.bounding_box(css(".board")).y < 0.0
  expect tab.bounding_boxes(css(".survey button")).count(box => is_above(box, dock_top(tab), width))
    == 3
}

test "a finger can reach the highest and the lowest tips and rates, even with a hint open" {
  set_time_limit(120s)
  tab = open_window(each(upright, on_its_side))
  for spike in ["E hanging", "D rising"] {
    for rate in [1, 3] {
      tab.tap("Hint")
      tab.tap("{spike} rate {rate}")
      expect tab.attribute("{spike} rate {rate}", "aria-pressed") == "false"
    }

    tab.focus("{spike} tip")
    box = tab.bounding_box("{spike} tip")
    expect box.y >= 0.0 and bottom(box) <= dock_top(tab) + 1.0
    column = shaft_of(spike[..1])
    (x, y) = (box.width / 2.0, box.y + box.height / 2.0 - tab.bounding_box(column).y)
    tab.finger_down(column, x, y)
    tab.finger_move(column, x, y + if spike == "E hanging" { 48.0 } else { -48.0 })
    tab.finger_up()
    expect tip(tab, spike) == "3"
  }
}

test "a tip's knob leaves the middle of its spike in sight, and the tip is as large as ever" {
  (size, least_width, least_height) = each((upright, 27.75, 32.0), (on_its_side, 69.75, 34.9))
  tab = open_window(size)
  knobs = tab.bounding_boxes(css(".tip span"))
  expect knobs.size == 14
  for at, box in tab.bounding_boxes(css(".tip")) {
    expect box.width >= least_width and box.height >= least_height
    expect knobs[at].x > box.x + box.width / 2.0
    expect knobs[at].x + knobs[at].width <= box.x + box.width + 0.1
  }
}

test "a notice covers neither the controls nor a hint" {
  tab = open_window(each(upright, on_its_side))
  tab.visit("/?cave=13")
  wait(1s)
  expect bottom(tab.bounding_box(css(".toast"))) <= dock_top(tab)
  tab.tap("Hint")
  expect not tab.bounding_box(css(".toast")).overlaps(tab.bounding_box(css(".coach")))
}

test "a win shows Next cave and the whole cave, for as long as it grows" {
  set_time_limit(120s)
  (size, cave) = (each(upright, laptop), each("small-193", "11"))
  tab = open_window(size, cave: cave)
  solve_by_hints(tab)
  limit = if size == upright { dock_top(tab) } else { tools_top(tab) }
  for distance in [-2000.0, 2000.0] {
    tab.tap("Undo")
    tab.scroll_by(css("html"), 0.0, distance)
    wait(1s)
    tab.press("ctrl+shift+z")
    for _ in 0..4 {
      wait(1500ms)
      (next, picture) = (tab.bounding_box("Next cave"), tab.bounding_box(css(".cave")))
      expect is_above(next, limit, size.0) and is_above(picture, limit, size.0)
      expect not picture.overlaps(tab.bounding_box(css(".coach")))
      expect tab.count(css(".guess")) == 0 or not tab.bounding_box(css(".guess")).overlaps(next)
    }
  }

  // The next cave opens at the top, and so does this one, though it's solved.
  tab.tap("Next cave")
  wait(1s)
  expect is_above(tab.bounding_box("Caves"), limit, size.0)
  if cave == "11" {
    tab.tap("Caves")
    tab.tap(css("a[href$='cave=11']"))
    wait(1s)
    expect tab.is_visible("Next cave") and is_above(tab.bounding_box("Caves"), limit, size.0)
  }
}

test "a report that names eight spikes can be read whole, and only a phone on its side has to scroll" {
  set_time_limit(120s)
  size = each(upright, on_its_side, laptop)
  tab = open_window(size, cave: "small-193")
  solve_by_hints(tab)
  wait(1s)
  limit = if size == laptop { tools_top(tab) } else { dock_top(tab) }
  expect is_above(tab.bounding_box(css(".cave")), limit, size.0)
  if size == on_its_side {
    tab.scroll_by(css("html"), 0.0, 300.0)
    wait(5s)
  }

  expect is_above(tab.bounding_box(css(".coach")), limit, size.0)
  expect tab.bounding_boxes(css(".report li")).count(box => is_above(box, limit, size.0)) == 3
  expect not ["html", ".coach", ".report"].any(part => tab.overflows_horizontally(css(part)))
}

test "the tap that wins doesn't also press Next cave, which is scrolled to where the finger was" {
  cave = Cave.uncharted(:small, 68)
  var work = solved_work(cave)
  work.sketch.drafts[3].set_start(:rising, 4)
  tab = open_window(upright, cave: cave.id())
  store_work(tab, cave, work)

  (x, y) = middle_of(tab, "D12")
  near_edge = tab.bounding_box(shaft_of("D")).width / 2.0 - 2.0
  tap_cell(tab, "D12", right: near_edge, within: shaft_of("D"))
  wait(1s)
  expect tab.address() == "/?cave=small-68"
  finger = BoundingBox { x: x + near_edge, y, width: 1.0, height: 1.0 }
  expect tab.bounding_box("Next cave").overlaps(finger)
}
