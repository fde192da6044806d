// The pens and their notes, mostly in the first cave.
import test_tabs { BrowserTab, css, open_tab }
import ../rules/cave { Cave, CaveNumber }
import ../rules/notes { Matter, Note }
import ../rules/samples { ice_in }
import ../rules/work { Work }
import ../views/words { cell_name }
import ./helpers/play { jot, solve }
import ./helpers/pointer { click_cell, drag_over, point_at_cell, slide_to_cell, touch_cell }
import ./helpers/saves { saved_work, store_work }
import ./helpers/screen { cells, noted, spot, survey, tip }
import ./helpers/windows { laptop, open_window }

with test_tabs

test "a note is carried through the winters, until one that contradicts it rubs it out" {
  tab = open_tab("/")
  jot(tab, "Ice", "B3", 2)
  jot(tab, "Air", "B4", 2)
  expect noted(tab, 2) == ["B3, ice", "B4, air"] and tab.count(css(".sheet .carried")) == 0
  expect noted(tab, 3) == ["B3, carried ice"] and tab.count(css(".sheet .carried.ice")) == 1
  expect noted(tab, 1) == ["B4, carried air"] and tab.count(css(".sheet .carried.air")) == 1
  jot(tab, "Air", "B3", 3)
  expect noted(tab, 2) == ["B3, carried air", "B4, air"]
  expect noted(tab, 1) == ["B3, carried air", "B4, carried air"]
  tab.click("Undo")
  expect noted(tab, 2) == ["B3, ice", "B4, air"]
}

test "a pen rubs out its own note, and writes over one that's only carried" {
  tab = open_tab("/")
  jot(tab, "Air", "B4", 2)
  jot(tab, "Air", "B4", 1)
  jot(tab, "Air", "B4", 2)
  expect noted(tab, 2) == [] and noted(tab, 1) == ["B4, air"]
  tab.click(spot("B4"))
  expect noted(tab, 1) == [] and tab.is_disabled("Clear")
}

test "rock and given cells take no note, and add no step to Undo" {
  tab = open_tab("/")
  (pen, matter) = each(("Ice pen", "ice"), ("Air pen", "air"))
  tab.click(pen)
  tab.press("3")
  for cell in ["B1", "B10", "A5", "A1", "C6"] { click_cell(tab, cell) }
  tab.press_in(spot("C6"), "enter")
  expect tab.is_disabled("Undo") and tab.name_of(spot("C6")) == "C6, given ice"
  tab.press("2")
  click_cell(tab, "C6")
  expect noted(tab, 2) == ["C6, {matter}"] and tab.is_enabled("Undo")
}

test "a pen moves no tip, and moving a tip leaves the notes" {
  tab = open_tab("/")
  tab.press("a")
  click_cell(tab, "B4")
  tab.press_in("B hanging tip", "down")
  expect cells(tab, 2) == "#........#_"
  tab.press("t")
  drag_over(tab, ["B4", "B2"])
  expect cells(tab, 2) == "##.......#_" and noted(tab, 1) == ["B4, air"]
}

test "the cells are one stop for Tab, and the arrows go round the rock" {
  tab = open_tab("/")
  tab.press("a")
  tab.press_in("Share", "tab")
  expect tab.is_focused(spot("A3"))
  for key in ["left", "up", "right", "up", "up", "up", "right", "down", "enter"] { tab.press(key) }
  expect noted(tab, 1) == ["C3, air"] and tab.count(css(".spot[tabindex='0']")) == 1
}

test "a false note doesn't stop a win, and a solved cave hides its notes and takes none" {
  tab = open_tab("/")
  jot(tab, "Ice", "B5", 1)
  tab.press("t")
  solve(tab)
  tab.press("i")
  for tick in 0..=12 {
    tab.type("Time", "{tick}")
    expect tab.is_visible("Solved") and tab.count(css(".cave .sign")) == 0
  }

  expect survey(tab, "first") == "1✓ 2✓ 2✓ 3✓ 2✓ 2✓ 2✓ 2✓ 3✓ 3✓ 1✓"
  click_cell(tab, "B3")
  tab.click("Caves")
  expect tab.count("1. The Porch solved") == 1
  tab.click("Close")
  tab.click("Undo")
  expect not tab.is_visible("Solved") and noted(tab, 1) == ["B5, ice"]
}

const six_of_air: List<Text> = ["B4, air", "B5, air", "B6, air", "B7, air", "B8, air", "B9, air"]

test "a drag notes every cell that it crosses, as one move" {
  tab = open_tab("/")
  tab.click("Air pen")
  drag_over(tab, ["B4", "B9"])
  expect noted(tab, 1) == six_of_air
  tab.click("Undo")
  expect noted(tab, 1) == [] and tab.is_disabled("Undo")
  tab.click("Redo")
  expect noted(tab, 1) == six_of_air
}

test "a drag does to each cell what it did to the first, even if it turns back" {
  tab = open_tab("/")
  jot(tab, "Air", "B5", 1)
  jot(tab, "Ice", "B6", 1)
  drag_over(tab, ["B4", "B6", "D6", "A6"])
  expect noted(tab, 1) == ["B4, ice", "B5, ice", "B6, ice", "C6, ice"]
  jot(tab, "Air", "B5", 1)
  tab.click("Ice pen")
  drag_over(tab, ["B4", "B11", "B2"])
  expect noted(tab, 1) == ["B5, air", "C6, ice"]
  drag_over(tab, ["B1", "B9"])
  expect noted(tab, 1) == ["B5, air", "C6, ice"]
}

test "choosing another pen, or Escape, drops a pen's drag" {
  tab = open_window(laptop, cave: "1", has_touch: false)
  tab.click("Air pen")
  for (matter, key) in [("air", "i"), ("ice", "escape")] {
    point_at_cell(tab, "B4")
    tab.pointer_down()
    point_at_cell(tab, "B7")
    expect tab.count(css(".sheet .{matter}:not(.given)")) == 4
    tab.press(key)
    expect tab.count(css(".sheet .sign:not(.given)")) == 0
    tab.pointer_up()
  }

  expect noted(tab, 1) == [] and tab.is_disabled("Undo")
}

test "a finger taps and drags, and an interrupted touch notes nothing" {
  tab = open_tab("/")
  tab.tap("Air pen")
  for is_interrupted in [true, false] {
    touch_cell(tab, "B4")
    slide_to_cell(tab, "B9")
    expect tab.count(css(".sheet .air")) == 6
    if is_interrupted { tab.cancel_touch() } else { tab.finger_up() }
    expect tab.count(css(".sheet .air")) == if is_interrupted { 0 } else { 6 }
  }

  tab.tap(spot("B9"))
  expect noted(tab, 1) == six_of_air[..5]
}

test "Space presses a cell, and drags while it's held, unless Escape cancels that" {
  tab = open_tab("/")
  tab.press("a")
  tab.press_in(spot("C4"), "space")
  expect noted(tab, 1) == ["C4, air"]
  for is_canceled in [true, false] {
    tab.focus(spot("B4"))
    tab.key_down("space")
    for _ in 0..5 { tab.press("down") }
    if is_canceled { tab.press("escape") }
    tab.key_up("space")
    expect noted(tab, 1).size == if is_canceled { 1 } else { 7 }
  }

  tab.press("ctrl+z")
  expect noted(tab, 1) == ["C4, air"]
}

fn drag_right_from(tab: BrowserTab, cell: Str) {
  tab.focus(spot(cell))
  tab.key_down("space")
  tab.press("right")
  tab.key_up("space")
}

test "a keyboard drag up to a higher floor leaves the cells that it skips" {
  tab = open_tab("/?cave=8")
  jot(tab, "Air", "A12", 1)
  tab.press("i")
  drag_right_from(tab, "A13")
  expect noted(tab, 1) == ["A12, air", "A13, ice"] and tab.is_focused(spot("B10"))
  tab.click("Undo")
  expect noted(tab, 1) == ["A12, air"]
}

test "a keyboard drag down to a lower roof neither writes nor rubs out the cells that it skips" {
  tab = open_tab("/?cave=8")
  tab.press("i")
  drag_right_from(tab, "D4")
  expect noted(tab, 1) == ["D4, ice"] and tab.is_focused(spot("E7"))
  jot(tab, "Ice", "D5", 1)
  drag_right_from(tab, "D4")
  expect noted(tab, 1) == ["D5, ice"]
}

type Arrow = left | right | up | down

test "a keyboard drag acts on just the cells that have had the focus, as one move" (
  number: CaveNumber,
  start: u8,
  arrows: [Arrow; 6],
  old_pen: Matter,
) {
  set_time_limit(120s)
  cave = Cave.charted(number)
  surveys = cave.puzzle().surveys

  // Every cell has a note, so the ice pen either rubs them out or writes over them.
  var before = Work.blank(surveys)
  for column, shaft in surveys.shafts {
    for row in shaft.top..shaft.bottom() {
      before.notes.write(Note { column, row, winter: :first, matter: old_pen })
    }
  }

  tab = open_tab("/?cave={number}")
  store_work(tab, cave, before)
  tab.press("i")
  first = before.notes.written[Int(start) % before.notes.written.size]
  var visited: List<Note> = [Note { ..first, matter: :ice }]
  tab.focus(spot(cell_name(first.column, first.row)))
  tab.key_down("space")
  for arrow in arrows {
    tab.press(arrow.name)
    visited.push(ice_in(tab.attribute(css(":focus"), "data-cell") else panic("it's no cell"), 1))
  }

  tab.key_up("space")
  after = saved_work(tab, cave).notes.written
  for note in before.notes.written {
    as_ice = Note { ..note, matter: :ice }
    expect after.has(note) == not visited.has(as_ice)
    expect old_pen == :ice or after.has(as_ice) == visited.has(as_ice)
  }

  tab.press("ctrl+z")
  expect saved_work(tab, cave) == before
}

test "the other mouse button notes nothing" {
  tab = open_tab("/")
  tab.press("a")
  tab.right_click(spot("B4"))
  expect tab.is_disabled("Undo")
}

test "a note is flagged while the sketch contradicts it at every remaining rate" {
  tab = open_tab("/")
  flags = css(".sheet .flag")
  jot(tab, "Ice", "B2", 1)
  expect tab.count(flags) == 1 and tab.name_of(spot("B2")) == "B2, ice, against your sketch"
  expect tip(tab, "B hanging") == "1"
  tab.press("t")
  expect tab.count(flags) == 1
  tab.press_in("B hanging tip", "down")
  expect tab.count(flags) == 0
  jot(tab, "Air", "B4", 2)
  expect tab.count(flags) == 0
  tab.click("B hanging rate 1")
  expect tab.count(flags) == 1 and tab.name_of(spot("B4")) == "B4, air, against your sketch"
  tab.press("1")
  expect tab.count(flags) == 0
  jot(tab, "Ice", "B6", 1)
  tab.press("2")
  expect tab.name_of(spot("B6")) == "B6, carried ice, against your sketch"
}

test "with a pen chosen, the totals go by the notes and the givens" {
  tab = open_tab("/")
  mark = css(".survey.winter-first li:nth-child(3) .mark")
  tab.press("i")
  expect survey(tab, "first") == "1✓ 21 21 31 2✓ 2✓ 2✓ 2✓ 31 31 1✓"
  expect survey(tab, "third") == "1✓ 21 31 41 3✓ 41 41 41 41 3✓ 1✓"
  expect tab.name_of(mark) == "1 still to find"
  for (pen, cell, shown, meaning) in [
    ("Ice", "B3", "✓", "nothing left to find"),
    ("Ice", "C3", "+1!", "too much ice, by 1"),
    ("Air", "B3", "✓", "nothing left to find"),
    ("Air", "C3", "−1!", "too little room, by 1"),
  ] {
    jot(tab, pen, cell, 1)
    expect tab.texts(mark) == [shown] and tab.name_of(mark) == meaning
  }

  jot(tab, "Ice", "B5", 1)
  expect survey(tab, "third") == "1✓ 21 31 41 3+1! 41 41 41 41 3✓ 1✓"
  tab.press("t")
  expect survey(tab, "first") == "1✓ 2−1 2−1 3−1 2✓ 2✓ 2✓ 2✓ 3−1 3−1 1✓"
}
