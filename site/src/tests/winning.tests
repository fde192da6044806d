// Winning, which locks the cave.
import test_tabs { css, open_tab }
import ./helpers/play { solve }
import ./helpers/pointer { click_cell, drag_over }
import ./helpers/windows { laptop, open_window }

with test_tabs

// README.md gives these presses as its example.
test "seven clicks solve the first cave" {
  tab = open_window(laptop, cave: "1", has_touch: false)
  for cell in ["B2", "C4", "C9"] { click_cell(tab, cell) }
  expect tab.texts(css(".matched dd"))[0] == "11 of 11 rows"
  tab.click("Winter 2")
  for cell in ["B3", "B8", "C5"] { click_cell(tab, cell) }
  expect not tab.is_visible("Solved")
  click_cell(tab, "C7")
  expect tab.is_visible("Solved")
  expect tab.texts(css(".report li:last-child"))
    == ["Gained from winter 1 to 3: 10 cells of ice, 3 from the roof and 7 from the floor."]
}

test "a solved cave can't be spoiled by a stray press" {
  tab = open_tab("/")
  solve(tab)
  drag_over(tab, ["B2", "B5"])
  expect tab.is_visible("Solved") and tab.is_disabled("B hanging rate 2")
}

test "a solved cave has no tips for the keyboard to spoil" {
  tab = open_tab("/")
  expect tab.count(css(".tip")) == 4
  solve(tab)
  expect tab.count(css(".tip")) == 0
}
