import test_tabs { BrowserTab, css, open_tab }
import ../rules/cave { Cave }
import ../rules/correction { find_correction }
import ../rules/hint { find_hint }
import ../rules/samples { work_of }
import ../rules/work { Work }
import ../tests/helpers/play { jot }
import ../tests/helpers/saves { saved_text, saved_work, store_work }
import ../tests/helpers/screen { cells, noted, rates, tip }
import ./words { cell_name }

// The cells that are lit in one way, column by column.
fn lit(tab: BrowserTab, kind: Str) -> List<Text> {
  List.filled_by(
    tab.count(css(".spot.{kind}")),
    at => tab.attribute(css(":nth-child({at + 1} of .spot.{kind})"), "data-cell") else "",
  )
}

test "a hint says its conclusion at once, and its move writes its notes from any step"
    with test_tabs {
  tab = open_tab("/")
  tab.click("Hint")
  expect tab.is_visible("B's hanging spike starts at least 2 cells long.")
  expect tab.is_visible("Step 1 of 2") and tab.is_disabled("Previous step")
  expect lit(tab, "used") == ["C2"] and lit(tab, "argued") == ["B2"]
  tab.click("Next step")
  expect tab.is_visible("Step 2 of 2") and tab.is_disabled("Next step")
  expect tab.has_text(css(".why"), "B has no tag") and lit(tab, "used") == ["B2"]
  if each(false, true) { tab.click("Previous step") }
  expect noted(tab, 1) == [] and tab.is_disabled("Undo")
  tab.click("Make that move")
  expect noted(tab, 1) == ["B2, ice"] and cells(tab, 2) == "##.......#_"
  tab.click("Undo")
  expect noted(tab, 1) == [] and cells(tab, 2) == "#........#_"

  jot(tab, "Ice", "B2", 1)
  tab.click("Hint")
  expect tab.is_visible("Step 1 of 1") and tab.has_text(css(".why"), "B has no tag")
}

test "a note saves the step that would have argued it" with test_tabs {
  tab = open_tab("/")
  tab.press_in("B hanging tip", "down")
  tab.press_in("C rising tip", "up")
  tab.click("Hint")
  expect tab.is_visible("Step 1 of 2") and tab.value("Time") == "12"
  expect tab.has_text(css(".why"), "row 5 has 3 cells of ice, and A, C and D already make that up")
  jot(tab, "Air", "B5", 3)
  tab.press("1")
  tab.click("Hint")
  expect tab.is_visible("B's hanging spike grows by 1 each winter.")
    and tab.is_visible("Step 1 of 1")
  expect tab.value("Time") == "12" and lit(tab, "used") == ["B5"] and tab.count(css(".from b")) == 0
  tab.press("2")
  expect tab.texts(css(".from b")) == ["3"]
  tab.click("Make that move")
  expect rates(tab, "B hanging") == "+1"
}

test "a hint only points out a false note, and its move only rubs that out" with test_tabs {
  tab = open_tab("/")
  jot(tab, "Ice", "B5", 1)
  tab.press("3")
  tab.click("Hint")
  expect tab.texts(css(".coach")) == ["Your note of ice in B5 in winter 1 is wrong."]
  expect tab.value("Time") == "0"
    and lit(tab, "argued") == ["B5"]
    and tab.count(css(".hinted")) == 0
  tab.click("Make that move")
  expect cells(tab, 2) == "#........#_" and [1, 2, 3].all(winter => noted(tab, winter) == [])
}

test "walking a long argument to its end and back changes nothing" with test_tabs {
  set_time_limit(120s)
  puzzle = Cave.charted(12).puzzle()
  var work = Work.blank(puzzle.surveys)
  for _ in 0..14 {
    correction = find_correction(puzzle, work.sketch) else panic("it's solved")
    correction.apply(puzzle, edit work.sketch)
  }

  tab = open_tab("/?cave=12")
  store_work(tab, :charted(12), work)
  saved = saved_text(tab)
  tab.press("h")
  var said = tab.texts(css(".why"))
  while tab.is_enabled("Next step") {
    tab.press("n")
    said.append(tab.texts(css(".why")))
  }

  conclusion = "F's rising spike starts at least 3 cells long."
  expect said.size > 2 and said[said.size - 1].ends_with(conclusion)
  for words in said.reversed() {
    expect tab.texts(css(".coach p")) == [conclusion, words]
    tab.press("b")
  }

  expect tab.is_disabled("Undo") and saved_text(tab) == saved
}

test "the move of a long argument about B changes only B's sketch" with test_tabs {
  set_time_limit(120s)
  puzzle = Cave.charted(7).puzzle()
  var work = Work.blank(puzzle.surveys)
  for _ in 0..10 {
    hint = find_hint(puzzle, work) else panic("it's solved")
    hint.apply(puzzle, edit work)
    work = work_of(work.sketch)
  }

  tab = open_tab("/?cave=7")
  store_work(tab, :charted(7), work)
  expect tip(tab, "A hanging") == "4"
  tab.click("Hint")
  expect tab.texts(css(".conclusion"))[0].starts_with("B's ")
  expect tab.texts(css(".walk > span")) == ["Step 1 of 23"]
  tab.click("Make that move")
  tab.press("1")
  expect tip(tab, "A hanging") == "4"

  for at, draft in saved_work(tab, :charted(7)).sketch.drafts {
    expect (draft != work.sketch.drafts[at]) == (at == 1)
  }
}

test "a step names each note that it uses from a column or another winter, and no other clues" {
  set_time_limit(120s)
  ids = List.filled_by(12, at => "{at + 1}") + ["small-7", "medium-8", "large-512"]
  puzzle = Cave.parse(ids[each(0..15)])?.puzzle() else panic("it's no cave")
  keeps_notes = each(true, false)
  var work = Work.blank(puzzle.surveys)
  while find_hint(puzzle, work) is some(hint) {
    :argued(_, steps) = hint else panic("a note is false")
    for step in steps {
      words = explain_step(step, puzzle.surveys.shafts)
      expect not words.contains("other clues") and not words.contains("Try each")
      expect words.contains(" tag") == (step.clue is :column(_, true))
      for note in step.uses {
        if step.clue is :total(reading) and reading.winter == note.winter { continue }
        as_owned = "winter {note.winter.number}, which means that the ice in {cell_name(note.column, note.row)} "
        expect words.contains(note_name(note)) or words.contains(as_owned)
      }
    }

    hint.apply(puzzle, edit work)
    if not keeps_notes { work = work_of(work.sketch) }
  }
}
