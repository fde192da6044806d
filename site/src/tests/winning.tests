// A solved cave is locked.
import test_tabs { css, open_tab }
import ./helpers/play { solve }
import ./helpers/pointer { drag_over }

with test_tabs

test "a solved cave can't be spoiled by a stray press" {
  tab = open_tab("/")
  solve(tab)
  drag_over(tab, ["B2", "B5"])
  expect tab.is_visible("Solved") and tab.is_disabled("B hanging rate 2")
}

test "a solved cave has no tips for the keyboard to spoil" {
  tab = open_tab("/")
  expect tab.count(css(".tip")) == 4
  solve(tab)
  expect tab.count(css(".tip")) == 0
}
