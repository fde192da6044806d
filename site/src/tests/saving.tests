// What's saved, and what comes back.
import test_tabs { open_tab }
import ./helpers/play { solve }
import ./helpers/screen { cells, rates }

with test_tabs

test "each cave's sketch is kept, and the page opens where it was left" {
  tab = open_tab("/")
  tab.press_in("B hanging tip", "down")
  tab.visit("/?cave=3")
  tab.click("A rising rate 2")
  tab.visit("/")
  expect tab.is_visible("The Early Guest") and rates(tab, "A rising") == "+1 +3"
  tab.visit("/?cave=1")
  expect cells(tab, 2) == "##.......#_" and rates(tab, "B rising") == "+1 +2 +3"
}

test "a cave can be solved even when nothing can be saved" {
  tab = open_tab("/")
  tab.set_storage_full(true)
  solve(tab)
  expect tab.is_visible("Solved")
}
