// Moves in the first cave.
import test_tabs { BrowserTab, css, open_tab, wait }
import ./tests/helpers/play { jot, solve }
import ./tests/helpers/pointer { drag_over, point_at_cell, slide_to_cell, tap_cell, touch_cell }
import ./tests/helpers/saves { damage_save, saved_text, store_text }
import ./tests/helpers/screen { cells, noted, rates, tip }

with test_tabs

test "a whole drag is one step to undo, and one that goes nowhere is none" {
  tab = open_tab("/")
  drag_over(tab, ["B1", "B1"])
  expect tab.is_disabled("Undo") and tab.is_disabled("Clear")
  drag_over(tab, ["B2", "B4"])
  tab.click("Undo")
  expect cells(tab, 2) == "#........#_" and tab.is_disabled("Undo")
  tab.click("Redo")
  expect cells(tab, 2) == "####.....#_" and tab.is_disabled("Redo")
}

test "undoing the winning move stops the growth at a survey" {
  tab = open_tab("/")
  solve(tab)
  wait(1400ms)
  tab.click("Undo")
  wait(5s)
  expect not tab.is_visible("Solved") and tab.attribute("Time", "aria-valuetext") == "Winter 1"
  tab.click("Redo")
  expect tab.is_visible("Solved")
}

test "Clear starts again from the first winter, and can be undone" {
  tab = open_tab("/")
  solve(tab)
  wait(5s)
  tab.click("Clear")
  expect cells(tab, 2) == "#........#_" and rates(tab, "C rising") == "+1 +2 +3"
  tab.click("Undo")
  expect tab.is_visible("Solved")
}

test "each cave's sketch is kept, and the page opens where it was left" {
  tab = open_tab("/")
  tab.press_in("B hanging tip", "down")
  tab.visit("/?cave=3")
  tab.click("A rising rate 2")
  tab.visit("/")
  expect tab.is_visible("The Early Guest") and rates(tab, "A rising") == "+1 +3"
  tab.visit("/?cave=1")
  expect cells(tab, 2) == "##.......#_" and rates(tab, "B rising") == "+1 +2 +3"
}

test "the page opens in the cave that was last played, though another was looked at meanwhile" {
  tab = open_tab("/?cave=small-7")
  open_tab("/?cave=5").close()
  tab.click("A rising rate 1")
  tab.close()
  expect open_tab("/").title() == "Small cave 7 · Three Winters in the Cave"
}

test "two tabs build on each other's moves, and neither can undo the other's" {
  (one, two) = (open_tab("/"), open_tab("/"))
  one.click("B rising rate 1")
  two.click("B rising rate 2")
  expect rates(one, "B rising") == "+3" and one.is_disabled("Undo")
  two.click("Undo")
  expect rates(one, "B rising") == "+2 +3"
}

test "Undo outlasts a move in another cave, but not one in its own" {
  (one, two) = (open_tab("/?cave=1"), open_tab("/?cave=2"))
  one.press_in("B hanging tip", "down")
  one.click("Clear")
  two.press_in("A hanging tip", "down")
  expect one.is_enabled("Undo")
  one.click("Undo")
  expect tip(one, "B hanging") == "2"
  expect tip(two, "A hanging") == "2"
  expect one.is_enabled("Undo") and one.is_enabled("Redo")
  two.visit("/?cave=1")
  two.press_in("C hanging tip", "down")
  expect one.is_disabled("Undo") and one.is_disabled("Redo")
}

test "another tab's note ends Undo and a hint, but only if it's in the same cave" {
  set_time_limit(120s)
  (tab, same, other) =
    (open_tab("/?cave=small-7"), open_tab("/?cave=small-7"), open_tab("/?cave=1"))
  jot(tab, "Air", "B6", 1)
  tab.press("h")
  jot(other, "Ice", "B2", 1)
  expect tab.is_enabled("Undo") and tab.is_visible("Make that move")
  jot(same, "Ice", "B7", 1)
  expect tab.is_disabled("Undo") and tab.is_visible("Hint")
  expect noted(tab, 1) == ["B6, air", "B7, ice"]
}

test "a move keeps its Undo, and another cave's sketch that this tab hadn't heard of" {
  (tab, other) = (open_tab("/?cave=1"), open_tab("/?cave=2", browser: "other"))
  other.click("A rising rate 1")
  store_text(tab, saved_text(other) else panic("nothing was saved"), is_heard: false)
  tab.click("B rising rate 1")
  expect tab.is_enabled("Undo")
  tab.visit("/?cave=2")
  expect rates(tab, "A rising") == "+2 +3"
}

test "the growth stops when another tab opens the cave again" {
  (one, two) = (open_tab("/"), open_tab("/"))
  solve(one)
  two.click("Clear")
  wait(5s)
  expect not one.is_visible("Solved") and one.value("Time") == "0"
}

// A hint's move is only proved safe for the sketch that it was found for.
test "a hint is put away by Undo, by Redo and by a move in another tab" {
  (one, two) = (open_tab("/"), open_tab("/"))
  one.click("B rising rate 1")
  for (tab, step) in [(one, "Undo"), (one, "Redo"), (two, "C rising rate 1")] {
    one.click("Hint")
    expect one.is_visible("Make that move")
    tab.click(step)
    expect one.is_visible("Hint") and one.count(css(".hinted")) == 0
  }
}

test "a cave can be solved even when nothing can be saved" {
  tab = open_tab("/")
  tab.set_storage_full(true)
  solve(tab)
  expect tab.is_visible("Solved")
}

test "going back to a smaller cave drops the drag and the hint" {
  tab = open_tab("/")
  tab.click("Caves")
  tab.click("12. The Cathedral")
  tab.click("Hint")
  point_at_cell(tab, "H8")
  tab.pointer_down()
  always(() => tab.count(css(".cave")) == 1 and tab.count(css(".coach")) == 1, () => tab.back())
  tab.pointer_up()
  expect tab.is_visible("The Porch") and tab.is_visible("Hint") and tab.is_disabled("Clear")
}

test "a tap puts the nearer tip in its cell, but a swipe through the air only scrolls" {
  tab = open_tab("/")
  tab.resize(390, 700)
  tap_cell(tab, "B7")
  expect cells(tab, 2) == "#.....####_"
  touch_cell(tab, "B4")
  slide_to_cell(tab, "B1")
  tab.finger_up()
  expect cells(tab, 2) == "#.....####_"
}

test "a damaged save is a blank cave" {
  tab = open_tab("/")
  store_text(tab, `{"sketches": {"1": [{"hanging": 4}]}}`)
  tab.store(:local, "three-winters.cave", `"nowhere"`)
  tab.reload()
  expect tab.is_visible("The Porch") and tab.is_disabled("Clear")
  solve(tab)
  expect tab.is_visible("Solved")
}

// Solves cave 1, moves a tip in cave 2, and reloads after making one change to the saved text.
fn play_and_damage(sound: Str, damaged: Str) -> BrowserTab {
  tab = open_tab("/")
  solve(tab)
  tab.visit("/?cave=2")
  tab.press_in("A hanging tip", "down")
  damage_save(tab, sound, damaged)
  tab
}

test "a damaged entry in the save blanks just its own cave" {
  tab = play_and_damage(`"sketches":{`, `"sketches":{"5":[{"hanging":4}],`)
  expect tip(tab, "A hanging") == "2"
  tab.click("A rising rate 1")
  tab.reload()
  tab.click("Caves")
  expect tab.texts(css("dialog li:has(.tick) span:first-of-type")) == ["1. The Porch"]
  tab.click("1. The Porch solved")
  expect tab.is_visible("Solved")
  tab.visit("/?cave=5")
  expect tab.is_disabled("Clear")
}

test "damaged ticks cost no sketch" {
  tab = play_and_damage(`"solved":["1"]`, `"solved":7`)
  expect tip(tab, "A hanging") == "2"
  tab.visit("/?cave=1")
  expect tab.is_visible("Solved")
}

test "damaged notes cost no sketch, and no other cave's notes" {
  set_time_limit(120s)
  tab = open_tab("/?cave=1")
  jot(tab, "Ice", "B2", 1)
  tab.visit("/?cave=small-7")
  tab.press("t")
  tab.press_in("B hanging tip", "down")
  jot(tab, "Air", "B6", 1)
  damage_save(tab, `"small-7":[10501]`, `"small-7":` + each("7", "[null]", "[99]"))
  expect tip(tab, "B hanging") == "2" and noted(tab, 1) == []
  tab.press_in("B hanging tip", "down")
  tab.visit("/?cave=1")
  expect noted(tab, 1) == ["B2, ice"]
}

test "a save that can't be read at all starts afresh" {
  tab = play_and_damage(`"sketches":{`, `"sketches":`)
  expect tab.is_disabled("Clear")
  tab.press_in("A hanging tip", "down")
  tab.reload()
  expect tip(tab, "A hanging") == "2"
}

test "a solved cave has no tips for the keyboard to spoil" {
  tab = open_tab("/")
  expect tab.count(css(".tip")) == 4
  solve(tab)
  expect tab.count(css(".tip")) == 0
}
