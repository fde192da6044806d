// A save that's damaged, by hand and then by putting any JSON value in any one part.
import json { Sample }
import test_tabs { BrowserTab, css, open_tab }
import ../rules/cave { Cave }
import ../rules/progress { Progress }
import ../rules/samples { ice_in, solved_work }
import ./helpers/play { jot, solve }
import ./helpers/saves { damage_save, record, saved_progress, store_text }
import ./helpers/screen { noted, tip }

with test_tabs

test "a damaged save is a blank cave" {
  tab = open_tab("/")
  store_text(tab, `{"sketches": {"1": [{"hanging": 4}]}}`)
  tab.store(:local, "three-winters.cave", `"nowhere"`)
  tab.reload()
  expect tab.is_visible("The Porch") and tab.is_disabled("Clear")
  solve(tab)
  expect tab.is_visible("Solved")
}

// Solves cave 1, moves a tip in cave 2, and reloads after making one change to the saved text.
fn play_and_damage(sound: Str, damaged: Str) -> BrowserTab {
  tab = open_tab("/")
  solve(tab)
  tab.visit("/?cave=2")
  tab.press_in("A hanging tip", "down")
  damage_save(tab, sound, damaged)
  tab
}

test "a damaged entry in the save blanks just its own cave" {
  tab = play_and_damage(`"sketches":{`, `"sketches":{"5":[{"hanging":4}],`)
  expect tip(tab, "A hanging") == "2"
  tab.click("A rising rate 1")
  tab.reload()
  tab.click("Caves")
  expect tab.texts(css("dialog li:has(.tick) span:first-of-type")) == ["1. The Porch"]
  tab.click("1. The Porch solved")
  expect tab.is_visible("Solved")
  tab.visit("/?cave=5")
  expect tab.is_disabled("Clear")
}

test "damaged ticks cost no sketch" {
  tab = play_and_damage(`"solved":["1"]`, `"solved":7`)
  expect tip(tab, "A hanging") == "2"
  tab.visit("/?cave=1")
  expect tab.is_visible("Solved")
}

test "damaged notes cost no sketch, and no other cave's notes" {
  set_time_limit(120s)
  tab = open_tab("/?cave=1")
  jot(tab, "Ice", "B2", 1)
  tab.visit("/?cave=small-7")
  tab.press("t")
  tab.press_in("B hanging tip", "down")
  jot(tab, "Air", "B6", 1)
  damage_save(tab, `"small-7":[10501]`, `"small-7":` + each("7", "[null]", "[99]"))
  expect tip(tab, "B hanging") == "2" and noted(tab, 1) == []
  tab.press_in("B hanging tip", "down")
  tab.visit("/?cave=1")
  expect noted(tab, 1) == ["B2, ice"]
}

test "a save that can't be read at all starts afresh" {
  tab = play_and_damage(`"sketches":{`, `"sketches":`)
  expect tab.is_disabled("Clear")
  tab.press_in("A hanging tip", "down")
  tab.reload()
  expect tip(tab, "A hanging") == "2"
}

// Caves 2, 3 and 4 are solved, and each has a note of its own.
fn sound_progress() -> Progress {
  var progress = Progress {}
  for number in 2..=4 {
    cave = Cave.charted(number)
    record(edit progress, cave, solved_work(cave, written: [ice_in("B5", number - 1)]))
  }

  progress
}

// The first seven are parts of cave 3's record.
type Part =
  | sketch
  | second_sketch
  | column
  | rates
  | tick
  | notes
  | note
  | all_sketches
  | all_ticks
  | all_notes
  | order

fn damage(progress: Progress, part: Part, junk: Str) -> Text {
  drafts = progress.sketches["3"]
  entry = json.encode(drafts)
  (sound, damaged) = match part {
    :sketch => (entry, "{junk}")
    :second_sketch => (entry, entry + `,"3":` + junk)
    :column => (entry, entry.replace(json.encode(drafts[1]), junk))
    :rates => (entry, entry.replace(json.encode(drafts[0].hanging.rates), junk))
    :tick => (json.encode(progress.solved), `["2",` + junk + `,"4"]`)
    :notes => (json.encode(progress.notes["3"]), "{junk}")
    :note => (json.encode(progress.notes["3"]), "[{junk}]")
    :all_notes => (json.encode(progress.notes), "{junk}")
    :all_sketches => (json.encode(progress.sketches), "{junk}")
    :all_ticks => (json.encode(progress.solved), "{junk}")
    :order => (json.encode(progress.moved), "{junk}")
  }

  text = json.encode(progress)
  expect text.contains(sound)
  text.replace(sound, damaged)
}

fn expect_the_rest_to_last(part: Part, junk: Str) {
  before = sound_progress()
  tab = open_tab("/?cave=1")
  store_text(tab, damage(before, part, junk))
  tab.press_in("B rising rate 1", "enter")
  after = saved_progress(tab)
  expect after.sketches.has("1")
  for id, drafts in before.sketches {
    has_lost_sketch =
      part == :all_sketches or (id == "3" and part is :sketch | :second_sketch | :column | :rates)
    has_lost_notes = part == :all_notes or (id == "3" and part is :notes | :note)
    has_lost_tick = part == :all_ticks or (id == "3" and part == :tick)
    expect has_lost_sketch or after.sketches.get(id) == drafts
    expect has_lost_notes or after.notes.get(id) == before.notes[id]
    expect has_lost_tick or after.solved.has(id)
    expect part == :order or after.moved.has(id)
  }
}

test "whatever is damaged, the rest of the save outlasts the next move" (part: Part, junk: Sample) {
  set_time_limit(120s)
  expect_the_rest_to_last(part, junk.tree().json())
}

test "the rest of the save outlasts JSON that's hard to read" {
  set_time_limit(120s)
  for junk in [`1e999`, `"\ud800"`, `{"a":1,"a":2}`, "[".repeat(500) + "]".repeat(500)] {
    for part in [Part.rates, Part.tick] { expect_the_rest_to_last(part, junk) }
  }
}

test "the rest of the save outlasts an id that's repeated, or is no text" {
  expect_the_rest_to_last(:second_sketch, "null")
  expect_the_rest_to_last(:sketch, `4,"\ud800":4`)
}
