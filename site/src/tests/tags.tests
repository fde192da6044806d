// The tags of known pillars.
import test_tabs { css, open_tab, role, wait }
import ./helpers/pointer { drag_over }

with test_tabs

test "a known pillar's tag says when the sketch joins it in the wrong winter" {
  tab = open_tab("/")
  tag = css(".pillar-tag.winter-third")
  expect tab.attribute(tag, "data-verdict") == "open"
  drag_over(tab, ["C2", "C8"])
  expect tab.name_of(tag)
    == "Still open in winter 2, and a pillar in winter 3. Yours doesn't join then."
  drag_over(tab, ["C8", "C6"])
  for rate in ["hanging rate 2", "hanging rate 3", "rising rate 3"] { tab.click("C {rate}") }
  expect tab.attribute(tag, "data-verdict") == "kept"
}

test "each pillar's tag names its own winter, in its label and in its tooltip" {
  tab = open_tab("/?cave=9")
  for (letter, shown, meaning) in [
    ("G", "Winter 1", "Already a pillar in winter 1, so there's nothing to find here."),
    ("A", "Winter 2", "First a pillar in winter 2. Find its starts, but not its rates."),
    ("C", "Winter 3", "Still open in winter 2, and a pillar in winter 3."),
  ] {
    tag = css("[aria-label='Column {letter}'] .pillar-tag")
    expect tab.texts(tag) == [shown] and tab.name_of(tag) == meaning
    tab.hover(tag)
    wait(1s)
    expect tab.texts(role(:tooltip)) == [meaning]
  }
}

test "a winter 2 pillar's tag warns when the sketch joins it too late or too soon" {
  // Column C of this cave is 10 cells high, and its spikes can add at most 6 by winter 2.
  tab = open_tab("/?cave=7")
  tag = css("[aria-label='Column C'] .pillar-tag")
  fact = "First a pillar in winter 2. Find its starts, but not its rates."
  hourglass = tab.attribute(css("aside dt path"), "d")
  for cells_at_start in 2..=10 {
    is_wrong = cells_at_start < 4 or cells_at_start == 10
    meaning = if is_wrong { "{fact} Yours doesn't join then." } else { fact }
    expect tab.name_of(tag) == meaning and tab.attribute(tag, "data-tip") == meaning
    expect tab.attribute(tag, "data-verdict") == if is_wrong { "broken" } else { "kept" }
    expect tab.attribute(css("[aria-label='Column C'] .pillar-tag path"), "d") == hourglass
    tab.press_in("C hanging tip", "down")
  }
}

test "an untouched cave's warned tag keeps its hourglass and its winter" {
  tab = open_tab("/?cave=12")
  tag = "[aria-label='Column F'] .pillar-tag"
  fact = "Still open in winter 2, and a pillar in winter 3."
  expect tab.attribute(css("{tag} path"), "d") == tab.attribute(css("aside dt path"), "d")
  expect tab.texts(css(tag)) == ["Winter 3"]
  expect tab.name_of(css(tag)) == "{fact} Yours doesn't join then."
  for _ in 0..2 { tab.press_in("F hanging tip", "down") }
  expect tab.name_of(css(tag)) == fact and tab.attribute(css(tag), "data-verdict") == "open"
}
