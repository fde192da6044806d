// Generated damage to a save, in which any one part is replaced by any JSON value.
import json { Sample }
import test_tabs { open_tab }
import ./rules/cave { Cave }
import ./rules/progress { Progress }
import ./rules/samples { ice_in, solved_work }
import ./tests/helpers/saves { record, saved_progress, store_text }

with test_tabs

// Caves 2, 3 and 4 are solved, and each has a note of its own.
fn sound_progress() -> Progress {
  var progress = Progress {}
  for number in 2..=4 {
    cave = Cave.charted(number)
    record(edit progress, cave, solved_work(cave, written: [ice_in("B5", number - 1)]))
  }

  progress
}

// The first seven are parts of cave 3's record.
type Part =
  | sketch
  | second_sketch
  | column
  | rates
  | tick
  | notes
  | note
  | all_sketches
  | all_ticks
  | all_notes
  | order

fn damage(progress: Progress, part: Part, junk: Str) -> Text {
  drafts = progress.sketches["3"]
  entry = json.encode(drafts)
  (sound, damaged) = match part {
    :sketch => (entry, "{junk}")
    :second_sketch => (entry, entry + `,"3":` + junk)
    :column => (entry, entry.replace(json.encode(drafts[1]), junk))
    :rates => (entry, entry.replace(json.encode(drafts[0].hanging.rates), junk))
    :tick => (json.encode(progress.solved), `["2",` + junk + `,"4"]`)
    :notes => (json.encode(progress.notes["3"]), "{junk}")
    :note => (json.encode(progress.notes["3"]), "[{junk}]")
    :all_notes => (json.encode(progress.notes), "{junk}")
    :all_sketches => (json.encode(progress.sketches), "{junk}")
    :all_ticks => (json.encode(progress.solved), "{junk}")
    :order => (json.encode(progress.moved), "{junk}")
  }

  text = json.encode(progress)
  expect text.contains(sound)
  text.replace(sound, damaged)
}

fn expect_the_rest_to_last(part: Part, junk: Str) {
  before = sound_progress()
  tab = open_tab("/?cave=1")
  store_text(tab, damage(before, part, junk))
  tab.press_in("B rising rate 1", "enter")
  after = saved_progress(tab)
  expect after.sketches.has("1")
  for id, drafts in before.sketches {
    has_lost_sketch =
      part == :all_sketches or (id == "3" and part is :sketch | :second_sketch | :column | :rates)
    has_lost_notes = part == :all_notes or (id == "3" and part is :notes | :note)
    has_lost_tick = part == :all_ticks or (id == "3" and part == :tick)
    expect has_lost_sketch or after.sketches.get(id) == drafts
    expect has_lost_notes or after.notes.get(id) == before.notes[id]
    expect has_lost_tick or after.solved.has(id)
    expect part == :order or after.moved.has(id)
  }
}

test "whatever is damaged, the rest of the save outlasts the next move" (part: Part, junk: Sample) {
  set_time_limit(120s)
  expect_the_rest_to_last(part, junk.tree().json())
}

test "the rest of the save outlasts JSON that's hard to read" {
  set_time_limit(120s)
  for junk in [`1e999`, `"\ud800"`, `{"a":1,"a":2}`, "[".repeat(500) + "]".repeat(500)] {
    for part in [Part.rates, Part.tick] { expect_the_rest_to_last(part, junk) }
  }
}

test "the rest of the save outlasts an id that's repeated, or is no text" {
  expect_the_rest_to_last(:second_sketch, "null")
  expect_the_rest_to_last(:sketch, `4,"\ud800":4`)
}
