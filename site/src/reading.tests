// Helpers for the page tests, which read the board back as text.
import test_tabs { BrowserTab, css }

// A survey's totals from top to bottom, each with its mark.
pub fn survey(tab: BrowserTab, winter: Str) -> Text {
  tab.texts(css(".survey.winter-{winter} li")).map(text => text.replace(" ", "")).join(" ")
}

// The tinted cells of a column, from row 1 down: # is ice, ? may be ice, . is air and _ is rock.
pub fn cells(tab: BrowserTab, column: Int) -> Text {
  var drawn = ""
  for row in 1..=tab.count(css(".survey.winter-first li")) {
    cell = ".cave .ice-column:nth-child({column}) .cell[data-row='{row}']"
    drawn.add(
      if tab.count(css("{cell}.ice")) > 0 {
        "#"
      } else if tab.count(css("{cell}.maybe")) > 0 {
        "?"
      } else if tab.count(css(cell)) > 0 {
        "."
      } else {
        "_"
      }
    )
  }

  drawn
}
