import ./ice { Rate, Side }
import ./samples { air_in, ice_in, two_columns, work_of }

test "any sketch comes back as it was saved" (moves: List<(Bool, Side, Winter, i8, Rate)>) {
  surveys = Surveys.of(two_columns())
  var sketch = Sketch.blank(surveys)
  for (is_second, side, winter, length, rate) in moves {
    sketch.drafts[Int(is_second)].move_tip(side, winter, length % 12)
    sketch.drafts[Int(is_second)].toggle_rate(side, rate)
  }

  var progress = Progress {}
  progress.record(:charted(1), work_of(sketch), false)
  loaded = json.decode<Progress>(json.encode(progress))
  expect loaded.sketch(:charted(1), surveys) == sketch
  expect loaded.sketch(:charted(2), surveys) == Sketch.blank(surveys)
}

test "a damaged save still gives a sketch of the right cave" (saved: List<SavedDraft>) {
  surveys = Surveys.of(two_columns())
  var progress = Progress {}
  progress.sketches["1"] = saved
  expect progress.sketch(:charted(1), surveys).drafts.map(draft => draft.shaft) == surveys.shafts
}

test "the next cave skips those that are solved, and goes round to any that were left" {
  progress = Progress { solved: ["1", "3", "small-2", "12"] }
  expect progress.count_charted_solved() == 3
  expect progress.next_charted(2) == 4 and progress.next_charted(11) == 2
  expect Progress { solved: charted_numbers.map(it => "{it}") }.next_charted(5) is none
}

test "uncharted caves go from the last moved in, and end with those from an older save" {
  sketch = Sketch.blank(Surveys.of(two_columns()))
  var progress = Progress.parse(
    `{"sketches": {"large-2": [], "small-07": [], "huge-1": [], "large-1": []}}`
  ) else panic("it can't be read")
  for id in ["small-7", "3", "large-512", "medium-8", "small-7"] {
    progress.record(Cave.parse(id) else panic("it's no cave"), work_of(sketch), false)
  }

  expect progress.uncharted().map(cave => cave.id())
    == ["small-7", "medium-8", "large-512", "large-2", "large-1"]
}

test "any notes come back as they were saved" (presses: List<(Bool, u8, Winter, Matter)>) {
  surveys = Surveys.of(two_columns())
  var work = Work.blank(surveys), progress = Progress {}
  for (is_second, row, winter, matter) in presses {
    work.notes.write(Note { column: Int(is_second), row: row % 10, winter, matter })
  }

  progress.record(:charted(1), work, false)
  loaded = Progress.parse(json.encode(progress)) else panic("it can't be read")
  expect loaded.work(:charted(1), surveys) == work
  expect loaded.work(:charted(2), surveys) == Work.blank(surveys)
}

test "a saved number that's no note of this cave is left out, and so is one that's contradicted" {
  progress = Progress.parse(`{"notes": {"1": [310, -310, 330, 312, 0, 20300, 10401, 500, 521]}}`)
    else panic("it can't be read")
  expect progress.work(:charted(1), Surveys.of(two_columns())).notes.written
    == [ice_in("A4", 2), air_in("B5", 1), air_in("A6", 3)]
}
