// Moves in the first cave.
import test_tabs { BrowserTab, css, open_tab, role, wait }
import ./tests/helpers/play { jot, place_starts, solve }
import ./tests/helpers/pointer {
  drag_over, point_at_cell, shaft_of, slide_to_cell, tap_cell, touch_cell,
}
import ./tests/helpers/saves { damage_save, saved_text, store_text }
import ./tests/helpers/screen { cells, noted, rates, survey, tip }

with test_tabs

test "dragging a tip sets its start, and the totals follow before it's let go" {
  tab = open_tab("/")
  point_at_cell(tab, "C2")
  tab.pointer_down()
  point_at_cell(tab, "C5")
  expect survey(tab, "first") == "1✓ 2−1 2✓ 3✓ 2+1 2✓ 2✓ 2✓ 3−1 3−1 1✓"
  point_at_cell(tab, "C4")
  tab.pointer_up()
  drag_over(tab, ["C11", "C9"])
  expect cells(tab, 3) == "_###....###"
  expect tab.texts(css(".tip")) == ["1", "1", "3", "3"]
}

test "a tip that's dragged through the other pushes it, and lets it back" {
  tab = open_tab("/")
  drag_over(tab, ["B10", "B7"])
  point_at_cell(tab, "B1")
  tab.pointer_down()
  point_at_cell(tab, "B11")
  expect tab.texts(css(".tip")) == ["9", "1", "1", "1"]
  point_at_cell(tab, "B2")
  tab.pointer_up()
  expect cells(tab, 2) == "##....####_"
}

test "dragging a tip in a later winter sets its rate and leaves its start" {
  tab = open_tab("/")
  tab.click("Winter 2")
  drag_over(tab, ["B9", "B8"])
  expect cells(tab, 2) == "##??...###_" and rates(tab, "B rising") == "+2"
  tab.click("Winter 3")
  expect cells(tab, 2) == "###??#####_"
  tab.click("Winter 1")
  expect cells(tab, 2) == "#........#_"
}

test "Escape puts back a tip that's being dragged" {
  tab = open_tab("/")
  point_at_cell(tab, "B4")
  tab.pointer_down()
  expect cells(tab, 2) == "####.....#_"
  tab.press("escape")
  point_at_cell(tab, "B5")
  tab.pointer_up()
  expect cells(tab, 2) == "#........#_"
}

test "a second finger doesn't steal a drag, and an interrupted touch changes nothing" {
  tab = open_tab("/")
  touch_cell(tab, "B1")
  slide_to_cell(tab, "B3")
  touch_cell(tab, "C11", finger: 2)
  slide_to_cell(tab, "C8", finger: 2)
  tab.finger_up(finger: 2)
  expect cells(tab, 2) == "###......#_" and cells(tab, 3) == "_#........#"
  tab.cancel_touch()
  expect cells(tab, 2) == "#........#_"
}

test "the arrow keys move a tip up and down the screen" {
  tab = open_tab("/")
  tab.press_in("B hanging tip", "down")
  tab.press_in("B rising tip", "up")
  tab.press("up")
  tab.press("down")
  expect cells(tab, 2) == "##......##_"
  tab.click("Winter 3")
  expect tab.attribute("C hanging tip", "aria-valuetext") == "at least 3 cells"
  tab.press_in("C hanging tip", "down")
  expect rates(tab, "C hanging") == "+2"
  expect tab.attribute("C hanging tip", "aria-valuetext") == "at least 4 cells"
  tab.click("C rising rate 3")
  expect tab.attribute("C hanging tip", "aria-valuetext") == "5 cells"
}

test "an early pillar has tips only in the winters before it joined" {
  tab = open_tab("/?cave=9")
  expect tab.count("A hanging tip") == 1 and tab.count("G hanging tip") == 0
  tab.click("Winter 2")
  expect tab.count("A hanging tip") == 0 and tab.count("B hanging tip") == 1
  expect cells(tab, 7) == "____########____"
}

test "crossing out rates narrows the ice and decides the totals" {
  tab = open_tab("/")
  tab.click("Winter 2")
  tab.click("B hanging rate 1")
  expect rates(tab, "B hanging") == "+2 +3" and rates(tab, "B rising") == "+1 +2 +3"
  expect cells(tab, 2) == "###?..??##_"
  tab.click("B hanging rate 2")
  expect survey(tab, "second") == "1✓ 2✓ 3✓ 3? 3? 2✓ 3? 4? 4? 3✓ 1✓"
  tab.click("C hanging rate 1")
  expect survey(tab, "second") == "1✓ 2✓ 3✓ 3+1 3? 2✓ 3? 4? 4? 3✓ 1✓"
  tab.click("B hanging rate 3")
  expect rates(tab, "B hanging") == "+1 +2 +3"
}

test "rates aren't asked of a pillar that stood by the second winter" {
  tab = open_tab("/?cave=9")
  expect tab.texts(css(".heading"))
    == ["A Winter 2", "B", "C Winter 3", "D", "E", "F", "G Winter 1"]
  asked =
    "ABCDEFG".chars.list().map(it => tab.count(css("[aria-label='Column {it}'] .rates button")))
  expect asked == [0, 6, 6, 6, 6, 6, 0]
}

test "a known pillar's tag says when the sketch joins it in the wrong winter" {
  tab = open_tab("/")
  tag = css(".pillar-tag.winter-third")
  expect tab.attribute(tag, "data-verdict") == "open"
  drag_over(tab, ["C2", "C8"])
  expect tab.name_of(tag)
    == "Still open in winter 2, and a pillar in winter 3. Yours doesn't join then."
  drag_over(tab, ["C8", "C6"])
  for rate in ["hanging rate 2", "hanging rate 3", "rising rate 3"] { tab.click("C {rate}") }
  expect tab.attribute(tag, "data-verdict") == "kept"
}

test "each pillar's tag names its own winter, in its label and in its tooltip" {
  tab = open_tab("/?cave=9")
  for (letter, shown, meaning) in [
    ("G", "Winter 1", "Already a pillar in winter 1, so there's nothing to find here."),
    ("A", "Winter 2", "First a pillar in winter 2. Find its starts, but not its rates."),
    ("C", "Winter 3", "Still open in winter 2, and a pillar in winter 3."),
  ] {
    tag = css("[aria-label='Column {letter}'] .pillar-tag")
    expect tab.texts(tag) == [shown] and tab.name_of(tag) == meaning
    tab.hover(tag)
    wait(1s)
    expect tab.texts(role(:tooltip)) == [meaning]
  }
}

test "a winter 2 pillar's tag warns when the sketch joins it too late or too soon" {
  // Column C of this cave is 10 cells high, and its spikes can add at most 6 by winter 2.
  tab = open_tab("/?cave=7")
  tag = css("[aria-label='Column C'] .pillar-tag")
  fact = "First a pillar in winter 2. Find its starts, but not its rates."
  hourglass = tab.attribute(css("aside dt path"), "d")
  for cells_at_start in 2..=10 {
    is_wrong = cells_at_start < 4 or cells_at_start == 10
    meaning = if is_wrong { "{fact} Yours doesn't join then." } else { fact }
    expect tab.name_of(tag) == meaning and tab.attribute(tag, "data-tip") == meaning
    expect tab.attribute(tag, "data-verdict") == if is_wrong { "broken" } else { "kept" }
    expect tab.attribute(css("[aria-label='Column C'] .pillar-tag path"), "d") == hourglass
    tab.press_in("C hanging tip", "down")
  }
}

test "an untouched cave's warned tag keeps its hourglass and its winter" {
  tab = open_tab("/?cave=12")
  tag = "[aria-label='Column F'] .pillar-tag"
  fact = "Still open in winter 2, and a pillar in winter 3."
  expect tab.attribute(css("{tag} path"), "d") == tab.attribute(css("aside dt path"), "d")
  expect tab.texts(css(tag)) == ["Winter 3"]
  expect tab.name_of(css(tag)) == "{fact} Yours doesn't join then."
  for _ in 0..2 { tab.press_in("F hanging tip", "down") }
  expect tab.name_of(css(tag)) == fact and tab.attribute(css(tag), "data-verdict") == "open"
}

test "a whole drag is one step to undo, and one that goes nowhere is none" {
  tab = open_tab("/")
  drag_over(tab, ["B1", "B1"])
  expect tab.is_disabled("Undo") and tab.is_disabled("Clear")
  drag_over(tab, ["B2", "B4"])
  tab.click("Undo")
  expect cells(tab, 2) == "#........#_" and tab.is_disabled("Undo")
  tab.click("Redo")
  expect cells(tab, 2) == "####.....#_" and tab.is_disabled("Redo")
}

test "undoing the winning move stops the growth at a survey" {
  tab = open_tab("/")
  solve(tab)
  wait(1400ms)
  tab.click("Undo")
  wait(5s)
  expect not tab.is_visible("Solved") and tab.attribute("Time", "aria-valuetext") == "Winter 1"
  tab.click("Redo")
  expect tab.is_visible("Solved")
}

test "Clear starts again from the first winter, and can be undone" {
  tab = open_tab("/")
  solve(tab)
  wait(5s)
  tab.click("Clear")
  expect cells(tab, 2) == "#........#_" and rates(tab, "C rising") == "+1 +2 +3"
  tab.click("Undo")
  expect tab.is_visible("Solved")
}

test "each cave's sketch is kept, and the page opens where it was left" {
  tab = open_tab("/")
  tab.press_in("B hanging tip", "down")
  tab.visit("/?cave=3")
  tab.click("A rising rate 2")
  tab.visit("/")
  expect tab.is_visible("The Early Guest") and rates(tab, "A rising") == "+1 +3"
  tab.visit("/?cave=1")
  expect cells(tab, 2) == "##.......#_" and rates(tab, "B rising") == "+1 +2 +3"
}

test "the page opens in the cave that was last played, though another was looked at meanwhile" {
  tab = open_tab("/?cave=small-7")
  open_tab("/?cave=5").close()
  tab.click("A rising rate 1")
  tab.close()
  expect open_tab("/").title() == "Small cave 7 · Three Winters in the Cave"
}

test "two tabs build on each other's moves, and neither can undo the other's" {
  (one, two) = (open_tab("/"), open_tab("/"))
  one.click("B rising rate 1")
  two.click("B rising rate 2")
  expect rates(one, "B rising") == "+3" and one.is_disabled("Undo")
  two.click("Undo")
  expect rates(one, "B rising") == "+2 +3"
}

test "Undo outlasts a move in another cave, but not one in its own" {
  (one, two) = (open_tab("/?cave=1"), open_tab("/?cave=2"))
  one.press_in("B hanging tip", "down")
  one.click("Clear")
  two.press_in("A hanging tip", "down")
  expect one.is_enabled("Undo")
  one.click("Undo")
  expect tip(one, "B hanging") == "2"
  expect tip(two, "A hanging") == "2"
  expect one.is_enabled("Undo") and one.is_enabled("Redo")
  two.visit("/?cave=1")
  two.press_in("C hanging tip", "down")
  expect one.is_disabled("Undo") and one.is_disabled("Redo")
}

test "another tab's note ends Undo and a hint, but only if it's in the same cave" {
  set_time_limit(120s)
  (tab, same, other) =
    (open_tab("/?cave=small-7"), open_tab("/?cave=small-7"), open_tab("/?cave=1"))
  jot(tab, "Air", "B6", 1)
  tab.press("h")
  jot(other, "Ice", "B2", 1)
  expect tab.is_enabled("Undo") and tab.is_visible("Make that move")
  jot(same, "Ice", "B7", 1)
  expect tab.is_disabled("Undo") and tab.is_visible("Hint")
  expect noted(tab, 1) == ["B6, air", "B7, ice"]
}

test "a move keeps its Undo, and another cave's sketch that this tab hadn't heard of" {
  (tab, other) = (open_tab("/?cave=1"), open_tab("/?cave=2", browser: "other"))
  other.click("A rising rate 1")
  store_text(tab, saved_text(other) else panic("nothing was saved"), is_heard: false)
  tab.click("B rising rate 1")
  expect tab.is_enabled("Undo")
  tab.visit("/?cave=2")
  expect rates(tab, "A rising") == "+2 +3"
}

test "the growth stops when another tab opens the cave again" {
  (one, two) = (open_tab("/"), open_tab("/"))
  solve(one)
  two.click("Clear")
  wait(5s)
  expect not one.is_visible("Solved") and one.value("Time") == "0"
}

// A hint's move is only proved safe for the sketch that it was found for.
test "a hint is put away by Undo, by Redo and by a move in another tab" {
  (one, two) = (open_tab("/"), open_tab("/"))
  one.click("B rising rate 1")
  for (tab, step) in [(one, "Undo"), (one, "Redo"), (two, "C rising rate 1")] {
    one.click("Hint")
    expect one.is_visible("Make that move")
    tab.click(step)
    expect one.is_visible("Hint") and one.count(css(".hinted")) == 0
  }
}

test "a cave can be solved even when nothing can be saved" {
  tab = open_tab("/")
  tab.set_storage_full(true)
  solve(tab)
  expect tab.is_visible("Solved")
}

test "going back to a smaller cave drops the drag and the hint" {
  tab = open_tab("/")
  tab.click("Caves")
  tab.click("12. The Cathedral")
  tab.click("Hint")
  point_at_cell(tab, "H8")
  tab.pointer_down()
  always(() => tab.count(css(".cave")) == 1 and tab.count(css(".coach")) == 1, () => tab.back())
  tab.pointer_up()
  expect tab.is_visible("The Porch") and tab.is_visible("Hint") and tab.is_disabled("Clear")
}

test "changing the winter, or leaving the window, drops a drag" {
  tab = open_tab("/")
  point_at_cell(tab, "B4")
  tab.pointer_down()
  tab.press("2")
  tab.pointer_up()
  expect tab.is_disabled("Clear")
  point_at_cell(tab, "B4")
  tab.pointer_down()
  tab.hide()
  tab.show()
  tab.pointer_up()
  expect tab.is_disabled("Clear")
}

test "a tap puts the nearer tip in its cell, but a swipe through the air only scrolls" {
  tab = open_tab("/")
  tab.resize(390, 700)
  tap_cell(tab, "B7")
  expect cells(tab, 2) == "#.....####_"
  touch_cell(tab, "B4")
  slide_to_cell(tab, "B1")
  tab.finger_up()
  expect cells(tab, 2) == "#.....####_"
}

test "a damaged save is a blank cave" {
  tab = open_tab("/")
  store_text(tab, `{"sketches": {"1": [{"hanging": 4}]}}`)
  tab.store(:local, "three-winters.cave", `"nowhere"`)
  tab.reload()
  expect tab.is_visible("The Porch") and tab.is_disabled("Clear")
  solve(tab)
  expect tab.is_visible("Solved")
}

// Solves cave 1, moves a tip in cave 2, and reloads after making one change to the saved text.
fn play_and_damage(sound: Str, damaged: Str) -> BrowserTab {
  tab = open_tab("/")
  solve(tab)
  tab.visit("/?cave=2")
  tab.press_in("A hanging tip", "down")
  damage_save(tab, sound, damaged)
  tab
}

test "a damaged entry in the save blanks just its own cave" {
  tab = play_and_damage(`"sketches":{`, `"sketches":{"5":[{"hanging":4}],`)
  expect tip(tab, "A hanging") == "2"
  tab.click("A rising rate 1")
  tab.reload()
  tab.click("Caves")
  expect tab.texts(css("dialog li:has(.tick) span:first-of-type")) == ["1. The Porch"]
  tab.click("1. The Porch solved")
  expect tab.is_visible("Solved")
  tab.visit("/?cave=5")
  expect tab.is_disabled("Clear")
}

test "damaged ticks cost no sketch" {
  tab = play_and_damage(`"solved":["1"]`, `"solved":7`)
  expect tip(tab, "A hanging") == "2"
  tab.visit("/?cave=1")
  expect tab.is_visible("Solved")
}

test "damaged notes cost no sketch, and no other cave's notes" {
  set_time_limit(120s)
  tab = open_tab("/?cave=1")
  jot(tab, "Ice", "B2", 1)
  tab.visit("/?cave=small-7")
  tab.press("t")
  tab.press_in("B hanging tip", "down")
  jot(tab, "Air", "B6", 1)
  damage_save(tab, `"small-7":[10501]`, `"small-7":` + each("7", "[null]", "[99]"))
  expect tip(tab, "B hanging") == "2" and noted(tab, 1) == []
  tab.press_in("B hanging tip", "down")
  tab.visit("/?cave=1")
  expect noted(tab, 1) == ["B2, ice"]
}

test "a save that can't be read at all starts afresh" {
  tab = play_and_damage(`"sketches":{`, `"sketches":`)
  expect tab.is_disabled("Clear")
  tab.press_in("A hanging tip", "down")
  tab.reload()
  expect tip(tab, "A hanging") == "2"
}

test "a tip shows its length only once its rate is settled" {
  tab = open_tab("/")
  tab.click("Winter 2")
  drag_over(tab, ["B9", "B8"])
  expect tab.texts(css(".tip")) == ["?", "3", "?", "?"]
}

test "a tip allows for being cut short by the other spike" {
  tab = open_tab("/")
  place_starts(tab)
  tab.click("Winter 3")

  // In the answer it's 4 cells long, but it would be 5 if the rising spike grew by 1.
  for (rate, told, shown) in [
    ("hanging rate 2", "at least 4 cells", "?"),
    ("hanging rate 3", "at least 4 cells", "?"),
    ("rising rate 1", "4 cells", "4"),
  ] {
    tab.click("C {rate}")
    expect tab.attribute("C hanging tip", "aria-valuetext") == told
    expect tab.texts(css("[aria-label='C hanging tip']")) == [shown]
  }
}

test "the other mouse button moves nothing" {
  tab = open_tab("/")
  tab.right_click(shaft_of("B"))
  expect cells(tab, 2) == "#........#_"
}

test "a screen reader is given a tip's length, and the longest that it can be" {
  tab = open_tab("/")
  for _ in 0..12 { tab.press_in("B rising tip", "up") }
  expect ["min", "now", "max"].map(it => tab.attribute("B rising tip", "aria-value{it}") else "")
    == ["1", "9", "9"]
}

test "a solved cave has no tips for the keyboard to spoil" {
  tab = open_tab("/")
  expect tab.count(css(".tip")) == 4
  solve(tab)
  expect tab.count(css(".tip")) == 0
}
