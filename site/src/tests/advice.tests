// What the notebook says beside the cave: its advice, its count of rows and its legend.
import test_tabs { css, open_tab, role }
import ./helpers/play { place_starts, solve_by_hints }

with test_tabs

test "the notebook counts the rows that match, and says what to do next" {
  tab = open_tab("/")
  expect tab.texts(css(".matched dd")) == ["6 of 11 rows", "5 of 11 rows", "6 of 11 rows"]
  expect tab.has_text(role(:status), "Drag the round tips")
  place_starts(tab)
  expect tab.texts(css(".matched dd"))[0] == "11 of 11 rows"
  expect tab.has_text(
    role(:status),
    "Winter 1 fits, though other sketches might too. Try it against winter 2.",
  )
  tab.type("Time", "6")
  expect tab.has_text(role(:status), "cross out the rates")
}

test "a pen brings its own legend and advice, until the cave is solved" {
  tab = open_tab("/?cave=1")
  entries = css("aside > dl:last-child dd")
  for_the_sketch = tab.texts(entries)
  expect for_the_sketch.size == 4
    and for_the_sketch[3].starts_with("When the column became a pillar.")
  tab.click("Ice pen")
  expect tab.count(entries) == 6 and tab.texts(entries)[0] == "Carried from another winter."
  expect tab.texts(role(:status))[0].starts_with("Press or drag over the cells that must be ice.")
  solve_by_hints(tab)
  expect tab.attribute("Ice pen", "aria-pressed") == "true" and tab.texts(entries) == for_the_sketch
}
