// Reads back what the page shows, as text.
import test_tabs { BrowserTab, css }

// A survey's totals from top to bottom, each with its mark.
pub fn survey(tab: BrowserTab, winter: Str) -> Text {
  tab.texts(css(".survey.winter-{winter} li")).map(text => text.replace(" ", "")).join(" ")
}

// The tinted cells of a column, from row 1 down: # is ice, ? may be ice, . is air and _ is rock.
pub fn cells(tab: BrowserTab, column: Int) -> Text {
  var drawn = ""
  for row in 1..=tab.count(css(".survey.winter-first li")) {
    cell = ".cave .ice-column:nth-child({column}) .cell[data-row='{row}']"
    drawn.add(
      if tab.count(css("{cell}.ice")) > 0 {
        "#"
      } else if tab.count(css("{cell}.maybe")) > 0 {
        "?"
      } else if tab.count(css(cell)) > 0 {
        "."
      } else {
        "_"
      }
    )
  }

  drawn
}

// The length that's shown for a spike, such as "A hanging".
pub fn tip(tab: BrowserTab, spike: Str) -> Text {
  tab.attribute("{spike} tip", "aria-valuenow") else panic("the tip has no length")
}

// The rates that aren't crossed out for a spike, such as "A hanging".
pub fn rates(tab: BrowserTab, spike: Str) -> Text {
  tab.texts(css("[aria-label^='{spike} rate'][aria-pressed=true]")).join(" ")
}

// A cell such as "B4", on the sheet of notes.
pub fn spot(cell: Str) -> Text { css(".spot[data-cell={cell}]") }

// The notes that are drawn in a winter, column by column, as a screen reader is given them but
// without their flags.
pub fn noted(tab: BrowserTab, winter: Int) -> List<Text> {
  tab.press("{winter}")
  drawn = ".spot:has(.sign:not(.given, .proposed))"
  List.filled_by(
    tab.count(css(drawn)),
    at => tab.name_of(css(":nth-child({at + 1} of {drawn})")).replace(", against your sketch", ""),
  )
}
