// What the notebook says beside the cave: its advice, its count of rows and its legend.
import test_tabs { css, open_tab, role }
import ./helpers/play { place_starts }

with test_tabs

test "the notebook counts the rows that match, and says what to do next" {
  tab = open_tab("/")
  expect tab.texts(css(".matched dd")) == ["6 of 11 rows", "5 of 11 rows", "6 of 11 rows"]
  expect tab.has_text(role(:status), "Drag the round tips")
  place_starts(tab)
  expect tab.texts(css(".matched dd"))[0] == "11 of 11 rows"
  expect tab.has_text(
    role(:status),
    "Winter 1 fits, though other sketches might too. Try it against winter 2.",
  )
  tab.type("Time", "6")
  expect tab.has_text(role(:status), "cross out the rates")
}
