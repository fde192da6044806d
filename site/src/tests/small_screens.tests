// How the widest and tallest cave fits a small screen.
import test_tabs { css, open_tab, wait }
import ./helpers/windows { dock_top, is_above, on_its_side, open_window, upright }

with test_tabs

test "a phone opens on ten rows or more, and keeps its controls in view as it scrolls" {
  (width, height) = each(upright, on_its_side)
  tab = open_window((width, height))
  for part in [".row-lines div", ".winter-first li", ".winter-second li", ".winter-third li"] {
    expect tab.bounding_boxes(css(part)).count(box => is_above(box, dock_top(tab), width)) >= 10
  }

  for distance in [0.0, 200.0, 2000.0] {
    tab.scroll_by(css("html"), 0.0, distance)
    wait(1s)
    controls = ["Hint", "Undo", "Time", "Move tips", "Ice pen", "Air pen"].map(
      name => tab.bounding_box(name)
    )
    expect controls.all(box => is_above(box, F64(height), width))
    expect not controls[2].overlaps(tab.bounding_box(css(".tools")))
    expect not tab.bounding_box(css(".stops")).overlaps(tab.bounding_box(css(".pens")))
    expect not tab.overflows_horizontally(css("html"))
  }

  expect tab.bounding_box(css(".board")).y < 0.0
  expect is_above(tab.bounding_box(css("aside > dl:last-child")), dock_top(tab), width)
}

test "a tip's knob leaves the middle of its spike in sight, and the tip is as large as ever" {
  (size, least_width, least_height) = each((upright, 27.75, 32.0), (on_its_side, 69.75, 34.9))
  tab = open_window(size)
  knobs = tab.bounding_boxes(css(".tip span"))
  expect knobs.size == 14
  for at, box in tab.bounding_boxes(css(".tip")) {
    expect box.width >= least_width and box.height >= least_height
    expect knobs[at].x > box.x + box.width / 2.0
    expect knobs[at].x + knobs[at].width <= box.x + box.width + 0.1
  }
}

test "the widest cave fits a phone, a tablet and a small laptop, with rates big enough to press" {
  tab = open_tab("/?cave=11")
  for (width, height) in [(360, 740), (768, 1024), (1024, 700), (1280, 800)] {
    tab.resize(width, height)
    expect not tab.overflows_horizontally(css("html"))
    expect tab.bounding_boxes(css(".rates button"))
      .all(box => box.width >= 20.0 and box.height >= 24.0)

    // A phone's slider stays put, and its lowest rates are scrolled out from under it.
    if width == 360 { tab.focus("D rising rate 3") }
    slider = tab.bounding_box("Time")
    expect tab.bounding_boxes(css(".rates")).all(box => not box.overlaps(slider))
  }
}
