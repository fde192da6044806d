import test_tabs { css, open_tab, role, wait }

with test_tabs

test "the widest cave fits a phone, a tablet and a small laptop, with rates big enough to press" {
  tab = open_tab("/?cave=11")
  for (width, height) in [(360, 740), (768, 1024), (1024, 700), (1280, 800)] {
    tab.resize(width, height)
    expect not tab.overflows_horizontally(css("html"))
    expect tab.bounding_boxes(css(".rates button"))
      .all(box => box.width >= 20.0 and box.height >= 24.0)

    // A phone's slider stays put, and its lowest rates are scrolled out from under it.
    if width == 360 { tab.focus("D rising rate 3") }
    slider = tab.bounding_box("Time")
    expect tab.bounding_boxes(css(".rates")).all(box => not box.overlaps(slider))
  }
}

test "on a phone, a hint is scrolled into sight" {
  tab = open_tab("/?cave=11")
  tab.resize(390, 700)
  tab.press("h")
  wait(1s)
  coach = tab.bounding_box(role(:status))
  expect coach.y + coach.height <= 701.0
}

test "nothing that's pressed at random breaks the page" {
  set_time_limit(120s)
  open_tab("/?cave=3").run_random_steps(80)
}
