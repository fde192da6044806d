// The list of unfinished caves, in Caves.
import json
import test_tabs { BrowserTab, becomes_true, css, open_tab }
import ../rules/cave { Cave }
import ../rules/draft { Guess }
import ../rules/progress { Progress, SavedDraft }
import ../rules/samples { solved_work, work_of }
import ../rules/sketch { Sketch }
import ./helpers/play { jot, solve_by_hints }
import ./helpers/saves { record, store_text }
import ./helpers/screen { noted, rates }

with test_tabs

const names = css(".unfinished a")

fn listed(tab: BrowserTab) -> List<Text> {
  tab.click("Caves")
  found = tab.texts(names)
  expect tab.is_visible("Unfinished") == not found.is_empty()
  tab.click("Close")
  found
}

test "unfinished caves are listed from the last moved in, and choosing one opens it" {
  set_time_limit(120s)
  tab = open_tab("/?cave=small-7")
  expect listed(tab) == []
  tab.click("A rising rate 1")
  tab.visit("/?cave=large-512")
  tab.click("A rising rate 1")
  tab.visit("/?cave=medium-8")
  expect listed(tab) == ["Large cave 512", "Small cave 7"]
  tab.reload()
  expect listed(tab) == ["Large cave 512", "Small cave 7"]

  tab.click("Caves")
  tab.click("Small cave 7")
  expect tab.address() == "/?cave=small-7" and rates(tab, "A rising") == "+2 +3"
  expect listed(tab) == ["Large cave 512", "Small cave 7"]
  tab.click("A rising rate 3")
  expect listed(tab) == ["Small cave 7", "Large cave 512"]
}

test "Undo and Redo count as moves, in whichever tab they're made" {
  set_time_limit(120s)
  (one, two) = (open_tab("/?cave=small-7"), open_tab("/?cave=small-4"))
  for rate in [1, 2] { one.click("A rising rate {rate}") }
  two.click("A rising rate 1")
  expect listed(one) == ["Small cave 4", "Small cave 7"]
  one.click("Undo")
  expect listed(two) == ["Small cave 7", "Small cave 4"]
  two.click("A rising rate 2")
  expect listed(one) == ["Small cave 4", "Small cave 7"]
  one.click("Redo")
  expect listed(two) == ["Small cave 7", "Small cave 4"]
}

test "clearing or solving a cave takes it off the list, and Undo puts it back" {
  set_time_limit(120s)
  tab = open_tab("/?cave=small-7")
  tab.click("A rising rate 1")
  tab.click("Clear")
  expect listed(tab) == []
  tab.click("Undo")
  expect listed(tab) == ["Small cave 7"]
  solve_by_hints(tab)
  expect listed(tab) == []
  tab.click("Undo")
  expect listed(tab) == ["Small cave 7"]
}

test "one note lasts through a reload and makes a cave unfinished, until it's cleared" {
  set_time_limit(120s)
  tab = open_tab("/?cave=small-7")
  jot(tab, "Air", "B6", 1)
  tab.reload()
  expect noted(tab, 1) == ["B6, air"] and listed(tab) == ["Small cave 7"]
  tab.click("Clear")
  expect noted(tab, 1) == [] and listed(tab) == []
  tab.click("Undo")
  expect noted(tab, 1) == ["B6, air"] and listed(tab) == ["Small cave 7"]
}

// A save as the page wrote it before it kept the order of moves, or any answers.
fn store_older_save(tab: BrowserTab, progress: Progress) {
  save = json.fill(`{"sketches": ?, "solved": ?}`, progress.sketches, progress.solved)
  store_text(tab, save)
  tab.reload()
}

fn record_sketch(edit progress: Progress, cave: Cave, change: fn(edit Sketch)) {
  var sketch = Sketch.blank(cave.puzzle().surveys)
  change(edit sketch)
  record(edit progress, cave, work_of(sketch))
}

fn move_first_tip(edit sketch: Sketch) { sketch.drafts[0].set_start(:hanging, 2) }

test "an older save's unfinished caves come last, without its blank and solved ones" {
  set_time_limit(120s)
  var progress = Progress {}
  record_sketch(edit progress, :uncharted(:medium, 8), move_first_tip)
  record_sketch(edit progress, :uncharted(:small, 1), _ => {})
  record(edit progress, :uncharted(:small, 2), solved_work(:uncharted(:small, 2)))

  // Only the winter 2 pillar's tip has been moved, so it takes the cave to tell that it isn't
  // blank.
  record_sketch(edit progress, :uncharted(:medium, 7), move_first_tip)

  tab = open_tab("/?cave=small-7")
  store_older_save(tab, progress)
  tab.click("A rising rate 1")
  tab.set_storage_full(each(false, true))
  tab.click("Caves")
  expect becomes_true(60s, () => tab.count(css(".unfinished .picture")) == 3)
  expect becomes_true(60s, () => tab.count(css(".looking")) == 0)
  expect tab.texts(names) == ["Small cave 7", "Medium cave 8", "Medium cave 7"]
  expect [1, 2].map(at => tab.count(css(".unfinished li:nth-child({at}) .ice-column"))) == [4, 6]
}

test "a save from before there were notes has its sketches, ticks and order, and no notes" {
  set_time_limit(120s)
  var progress = Progress {}
  record(edit progress, :charted(1), solved_work(:charted(1)))
  for seed in [1, 7, 2] {
    record_sketch(
      edit progress,
      :uncharted(:small, seed),
      it => it.drafts[0].toggle_rate(:rising, 1),
    )
  }

  tab = open_tab("/?cave=small-7")
  save = json.fill(
    `{"sketches": ?, "solved": ?, "moved": ?}`,
    progress.sketches,
    progress.solved,
    progress.moved,
  )
  store_text(tab, save)
  tab.reload()
  expect rates(tab, "A rising") == "+2 +3" and [1, 2, 3].all(winter => noted(tab, winter) == [])
  expect listed(tab) == ["Small cave 2", "Small cave 7", "Small cave 1"]
  tab.click("Caves")
  expect tab.count("1. The Porch solved") == 1
}

test "200 caves are all listed at once, and only the first and those in view are generated and drawn" {
  set_time_limit(120s)
  guess = Guess { start: 1, rates: [1, 2] }
  var progress = Progress {}
  for seed in 0..200 {
    progress.sketches["small-{seed}"] = List.filled(4, SavedDraft { hanging: guess, rising: guess })
  }

  tab = open_tab("/")
  store_older_save(tab, progress)
  tab.resize(1280, 800)
  tab.click("Caves")
  expect tab.count(names) == 200
  tab.focus("Small cave 199")
  expect becomes_true(60s, () => tab.count(css(".unfinished li:last-child .picture")) == 1)
  expect tab.count(css(".unfinished .picture")) <= 12 + 24
  answers = tab.stored(:local, "three-winters.answers") else ""
  expect answers.contains("small-199") and not answers.contains("small-100")
}
