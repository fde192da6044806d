import test_tabs { css, open_tab }
import ../reading { cells }

with test_tabs

test "the help's example has the totals that its ice gives" {
  tab = open_tab("/")
  tab.click("Help")
  expect tab.texts(css("dialog .winter-first .totals span")).join("") == "11000012"
  expect tab.texts(css("dialog .winter-second .totals span")).join("") == "12110122"
  expect tab.texts(css("dialog .winter-third .totals span")).join("") == "12212222"
  expect tab.count(css("dialog figure.winter-third .cell.ice")) == 14
  tab.press("escape")
  expect tab.count(css("dialog")) == 0
}

test "the shortcuts do what the help says" {
  tab = open_tab("/")
  tab.press("3")
  expect tab.value("Time") == "12"
  tab.press("2")
  expect tab.value("Time") == "6"
  tab.press("1")
  tab.press("h")
  tab.press("h")
  expect cells(tab, 2) == "##.......#_"
  tab.press("ctrl+z")
  expect cells(tab, 2) == "#........#_"
  tab.press("ctrl+shift+z")
  expect cells(tab, 2) == "##.......#_"
}
