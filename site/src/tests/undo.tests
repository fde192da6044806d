// Undo, Redo and Clear. What another tab does to them is in tabs.tests.
import test_tabs { open_tab, wait }
import ./helpers/play { solve }
import ./helpers/pointer { drag_over }
import ./helpers/screen { cells, rates }

with test_tabs

test "a whole drag is one step to undo, and one that goes nowhere is none" {
  tab = open_tab("/")
  drag_over(tab, ["B1", "B1"])
  expect tab.is_disabled("Undo") and tab.is_disabled("Clear")
  drag_over(tab, ["B2", "B4"])
  tab.click("Undo")
  expect cells(tab, 2) == "#........#_" and tab.is_disabled("Undo")
  tab.click("Redo")
  expect cells(tab, 2) == "####.....#_" and tab.is_disabled("Redo")
}

test "undoing the winning move stops the playback at a survey" {
  tab = open_tab("/")
  solve(tab)
  wait(1400ms)
  tab.click("Undo")
  wait(5s)
  expect not tab.is_visible("Solved") and tab.attribute("Time", "aria-valuetext") == "Winter 1"
  tab.click("Redo")
  expect tab.is_visible("Solved")
}

test "Clear starts again from the first winter, and can be undone" {
  tab = open_tab("/")
  solve(tab)
  wait(5s)
  tab.click("Clear")
  expect cells(tab, 2) == "#........#_" and rates(tab, "C rising") == "+1 +2 +3"
  tab.click("Undo")
  expect tab.is_visible("Solved")
}
