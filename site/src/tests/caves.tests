// Going from cave to cave, by Caves, Next cave and Back.
import test_tabs { css, open_tab, wait }
import ./helpers/play { solve, solve_by_hints }
import ./helpers/pointer { point_at_cell }
import ./helpers/saves { store_text }

with test_tabs

test "choosing a cave starts it in the first winter, with nothing left from the last one" {
  tab = open_tab("/")
  tab.click("B rising rate 1")
  tab.click("Hint")
  tab.click("Winter 3")
  tab.click("Caves")
  expect tab.is_visible("0 of 12 solved")
  tab.click("3. The Early Guest")
  expect tab.address() == "/?cave=3" and tab.count(css("dialog")) == 0
  expect tab.is_visible("Cave 3 of 12") and tab.value("Time") == "0"
  expect tab.is_disabled("Undo") and tab.is_visible("Hint")
  tab.back()
  expect tab.is_visible("The Porch")
}

test "Next cave stops the playback, and the solved cave stays ticked even once it's cleared" {
  tab = open_tab("/")
  solve(tab)
  tab.click("Next cave")
  wait(5s)
  expect tab.is_visible("Cave 2 of 12") and tab.value("Time") == "0"
  tab.back()
  tab.click("Clear")
  tab.click("Caves")
  expect tab.is_visible("1 of 12 solved")
  expect tab.texts(css("dialog li:has(.tick) span:first-of-type")) == ["1. The Porch"]
}

test "Next cave keeps an uncharted cave's size, and goes on to large ones after the last chart" {
  set_time_limit(120s)
  tab = open_tab("/?cave=medium-7")
  solve_by_hints(tab)
  tab.click("Next cave")
  expect tab.address().starts_with("/?cave=medium-") and not tab.is_visible("Solved")

  others = `["2", "3", "4", "5", "6", "7", "8", "9", "10", "11", "12"]`
  store_text(tab, `{"sketches": {}, "solved": ` + others + "}")
  tab.visit("/?cave=1")
  solve(tab)
  tab.click("Next cave")
  expect tab.address().starts_with("/?cave=large-")
}

test "going back to a smaller cave drops the drag and the hint" {
  tab = open_tab("/")
  tab.click("Caves")
  tab.click("12. The Cathedral")
  tab.click("Hint")
  point_at_cell(tab, "H8")
  tab.pointer_down()
  always(() => tab.count(css(".cave")) == 1 and tab.count(css(".coach")) == 1, () => tab.back())
  tab.pointer_up()
  expect tab.is_visible("The Porch") and tab.is_visible("Hint") and tab.is_disabled("Clear")
}
