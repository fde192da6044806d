// Help, and the keys that it lists.
import test_tabs { css, open_tab }
import ./helpers/screen { cells }

with test_tabs

test "the help's example has the totals that its ice gives" {
  tab = open_tab("/")
  tab.click("Help")
  expect tab.texts(css("dialog .winter-first .totals span")).join("") == "11000012"
  expect tab.texts(css("dialog .winter-second .totals span")).join("") == "12110122"
  expect tab.texts(css("dialog .winter-third .totals span")).join("") == "12212222"
  expect tab.count(css("dialog figure.winter-third .cell.ice")) == 14
  tab.press("escape")
  expect tab.count(css("dialog")) == 0
}

test "the shortcuts do what the help says" {
  tab = open_tab("/")
  tab.press("3")
  expect tab.value("Time") == "12"
  tab.press("2")
  expect tab.value("Time") == "6"
  tab.press("1")
  tab.press("h")
  tab.press("h")
  expect cells(tab, 2) == "##.......#_"
  tab.press("ctrl+z")
  expect cells(tab, 2) == "#........#_"
  tab.press("ctrl+shift+z")
  expect cells(tab, 2) == "##.......#_"
}

// Puzzle's claims keep these promises, so if they're reworded, those have to follow.
test "the help promises what every puzzle is proved to keep" {
  tab = open_tab("/")
  tab.click("Help")
  for promise in [
    "surveyors counted the cells of ice in each row.",
    "Every pillar that stood by winter 2 has one, and you aren't asked for its rates.",
    "Every cave has just one answer, and none needs a guess.",
  ] {
    expect tab.has_text(css("dialog"), promise)
  }
}

test "the help teaches the pens, and their keys choose them" {
  tab = open_tab("/")
  for (key, tool) in [("i", "Ice pen"), ("a", "Air pen"), ("t", "Move tips")] {
    tab.press(key)
    expect tab.name_of(css(".pens [aria-pressed=true]")) == tool
  }

  tab.click("Help")
  for lesson in [
    "Choose the ice pen",
    "rub it out",
    "carried into later winters",
    "no part in winning",
  ] {
    expect tab.has_text(css("dialog"), lesson)
  }
}
