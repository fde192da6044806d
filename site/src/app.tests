import test_tabs { css, open_tab, role, wait }
import ./tests/helpers/play { place_starts }

with test_tabs

test "a link names a cave, and a broken one leads to the first" {
  expect open_tab("/?cave=5").title() == "The Old King · Three Winters in the Cave"
  expect open_tab("/?cave=large-7").count(css(".cave .ice-column")) == 8
  expect open_tab("/?cave=99", browser: "other").title() == "The Porch · Three Winters in the Cave"
}

// The page makes its caves in JavaScript, so this checks that it agrees with rules/cave.tests.
test "a link of each size shows the totals that it always has" {
  set_time_limit(120s)
  shown = ["small-7", "medium-7", "large-7"].map(
    id => open_tab("/?cave={id}").texts(css(".survey b")).join("")
  )
  expect shown == [
    "122111000222312332112433331234322444333",
    "132211121211120113442323331333111345444345344311",
    "121230023332321011234642334544421112356676656664211",
  ]
}

test "the notebook counts the rows that match, and says what to do next" {
  tab = open_tab("/")
  expect tab.texts(css(".matched dd")) == ["6 of 11 rows", "5 of 11 rows", "6 of 11 rows"]
  expect tab.has_text(role(:status), "Drag the round tips")
  place_starts(tab)
  expect tab.texts(css(".matched dd"))[0] == "11 of 11 rows"
  expect tab.has_text(
    role(:status),
    "Winter 1 fits, though other sketches might too. Try it against winter 2.",
  )
  tab.type("Time", "6")
  expect tab.has_text(role(:status), "cross out the rates")
}

test "the widest cave fits a phone, a tablet and a small laptop, with rates big enough to press" {
  tab = open_tab("/?cave=11")
  for (width, height) in [(360, 740), (768, 1024), (1024, 700), (1280, 800)] {
    tab.resize(width, height)
    expect not tab.overflows_horizontally(css("html"))
    expect tab.bounding_boxes(css(".rates button"))
      .all(box => box.width >= 20.0 and box.height >= 24.0)

    // A phone's slider stays put, and its lowest rates are scrolled out from under it.
    if width == 360 { tab.focus("D rising rate 3") }
    slider = tab.bounding_box("Time")
    expect tab.bounding_boxes(css(".rates")).all(box => not box.overlaps(slider))
  }
}

test "on a phone, a hint is scrolled into sight" {
  tab = open_tab("/?cave=11")
  tab.resize(390, 700)
  tab.press("h")
  wait(1s)
  coach = tab.bounding_box(role(:status))
  expect coach.y + coach.height <= 701.0
}

test "nothing that's pressed at random breaks the page" {
  set_time_limit(120s)
  open_tab("/?cave=3").run_random_steps(80)
}
