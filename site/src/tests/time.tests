// The slider, and the playback of a solved cave.
import test_tabs { css, open_tab, wait }
import ./helpers/play { solve }
import ./helpers/screen { cells, survey }
import ./helpers/windows { laptop, open_window }

with test_tabs

test "the words under the slider choose a winter, and that's no move" {
  tab = open_window(laptop, cave: "1", has_touch: false)
  for (winter, tick) in [("Winter 3", "12"), ("Winter 2", "6")] {
    tab.click(css(".stops span", text: winter))
    expect tab.value("Time") == tick and tab.attribute("Time", "aria-valuetext") == winter
  }

  expect tab.is_disabled("Undo")
}

test "the slider stops only at the surveys until the cave is solved, and lights the one it's at" {
  tab = open_tab("/")
  tab.press_in("Time", "right")
  expect tab.value("Time") == "6" and tab.count(css(".survey.current")) == 1
  expect tab.count(css(".survey.current.winter-second")) == 1
  tab.press("1")
  solve(tab)
  tab.press_in("Time", "right")
  expect tab.value("Time") == "1" and tab.count(css(".survey.current")) == 0
}

test "a solved cave grows through the winters by itself" {
  tab = open_tab("/")
  solve(tab)
  expect tab.is_visible("Solved") and cells(tab, 2) == "##.......#_"
  wait(1400ms)
  expect tab.attribute("Time", "aria-valuetext") == "Between winters 1 and 2"
  expect cells(tab, 2) == "##......##_"
  tab.click("Pause")
  wait(5s)
  expect tab.value("Time") == "3"
  tab.click("Play")
  wait(5s)
  expect cells(tab, 2) == "####.#####_" and cells(tab, 3) == "_##########"
  expect survey(tab, "third") == "1✓ 2✓ 3✓ 4✓ 3✓ 4✓ 4✓ 4✓ 4✓ 3✓ 1✓"
  tab.click("Play")
  expect tab.value("Time") == "0"
}

test "the slider takes over from the playback, and draws each spike at its length" {
  tab = open_tab("/")
  solve(tab)
  tab.type("Time", "6")
  wait(5s)
  expect cells(tab, 2) == "###....###_" and cells(tab, 3) == "_####.#####"
  expect tab.count(css(".cave .pillar.joined")) == 2
  tab.type("Time", "12")
  expect tab.count(css(".cave .pillar.joined")) == 3

  // A layer's height in the picture is 0.4 for each cell.
  layer = ".cave .ice-column:nth-child(2) .rising .layer.winter"
  expect tab.attribute(css("{layer}-first"), "style") == "scale: 0.26 0.4;"
  expect tab.attribute(css("{layer}-second"), "style") == "scale: 0.32 1.2;"
  expect tab.attribute(css("{layer}-third"), "style") == "scale: 0.38 2;"
}

test "a player who wants less motion grows the solved cave themselves" {
  tab = open_tab("/")
  tab.set_reduced_motion(true)
  solve(tab)
  wait(5s)
  expect tab.is_visible("Solved") and tab.value("Time") == "0"
}
