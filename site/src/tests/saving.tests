// What's saved, and what comes back.
import test_tabs { css, open_blank_tab, open_tab }
import ./helpers/play { jot, solve }
import ./helpers/saves { saved_text, store_text }
import ./helpers/screen { cells, noted, rates }

with test_tabs

test "each cave's sketch is kept, and the page opens where it was left" {
  tab = open_tab("/")
  tab.press_in("B hanging tip", "down")
  tab.visit("/?cave=3")
  tab.click("A rising rate 2")
  tab.visit("/")
  expect tab.is_visible("The Early Guest") and rates(tab, "A rising") == "+1 +3"
  tab.visit("/?cave=1")
  expect cells(tab, 2) == "##.......#_" and rates(tab, "B rising") == "+1 +2 +3"
}

test "a cave can be solved even when nothing can be saved" {
  tab = open_tab("/")
  tab.set_storage_full(true)
  solve(tab)
  expect tab.is_visible("Solved")
}

test "a save has just the text that it always has, and a page that's given it shows that work" {
  text = `{"sketches":{"1":[`
    + `{"hanging":{"start":3,"rates":[3]},"rising":{"start":4,"rates":[3]}},`
    + `{"hanging":{"start":2,"rates":[1,2,3]},"rising":{"start":1,"rates":[1,2,3]}},`
    + `{"hanging":{"start":1,"rates":[1,2,3]},"rising":{"start":1,"rates":[2,3]}},`
    + `{"hanging":{"start":3,"rates":[3]},"rising":{"start":4,"rates":[3]}}`
    + `]},"solved":[],"moved":["1"],"notes":{"1":[10421]}}`
  tab = open_tab("/?cave=1")
  tab.press_in("B hanging tip", "down")
  tab.click("C rising rate 1")
  jot(tab, "Air", "B5", 3)
  expect saved_text(tab) == text

  other = open_blank_tab(browser: "other")
  store_text(other, text)
  other.visit("/?cave=1")
  expect other.texts(css(".tip")) == ["2", "1", "1", "1"] and rates(other, "C rising") == "+2 +3"
  expect noted(other, 3) == ["B5, air"] and noted(other, 1) == ["B5, carried air"]
}
