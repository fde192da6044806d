// Hints as the page shows them, walks through them, makes them and puts them away.
import test_tabs { BrowserTab, css, open_tab }
import ../rules/cave { Cave }
import ../rules/correction { find_correction }
import ../rules/hint { find_hint }
import ../rules/ice { Column, Side, Spike, Winter }
import ../rules/samples { work_of }
import ../rules/work { Work }
import ./helpers/play { jot, solve_by_hints }
import ./helpers/pointer { point_at_cell }
import ./helpers/saves { saved_text, saved_work, store_work }
import ./helpers/screen { cells, noted, rates, tip }

with test_tabs

test "a hint lights its row and its spike, and makes the move only when asked" {
  tab = open_tab("/")
  tab.click("Winter 3")
  tab.click("Hint")
  expect tab.texts(css(".coach p")) == [
    "B's hanging spike starts at least 2 cells long.",
    "In winter 1, row 2 has 2 cells of ice, and only B and C aren't rock there. So B2 is ice.",
  ]
  expect tab.texts(css(".row-lines .hinted")) == ["2"]
  expect tab.name_of(css(".tip.hinted")) == "B hanging tip" and cells(tab, 2) == "#........#_"
  tab.click("Make that move")
  expect cells(tab, 2) == "##.......#_" and tab.count(css(".hinted")) == 0
  tab.click("Undo")
  expect cells(tab, 2) == "#........#_"
}

// The cells that are lit in one way, column by column.
fn lit(tab: BrowserTab, kind: Str) -> List<Text> {
  List.filled_by(
    tab.count(css(".spot.{kind}")),
    at => tab.attribute(css(":nth-child({at + 1} of .spot.{kind})"), "data-cell") else "",
  )
}

test "a hint says its conclusion at once, and its move writes its notes from any step" {
  tab = open_tab("/")
  tab.click("Hint")
  expect tab.is_visible("B's hanging spike starts at least 2 cells long.")
  expect tab.is_visible("Step 1 of 2") and tab.is_disabled("Previous step")
  expect lit(tab, "used") == ["C2"] and lit(tab, "argued") == ["B2"]
  tab.click("Next step")
  expect tab.is_visible("Step 2 of 2") and tab.is_disabled("Next step")
  expect tab.has_text(css(".why"), "B has no tag") and lit(tab, "used") == ["B2"]
  if each(false, true) { tab.click("Previous step") }
  expect noted(tab, 1) == [] and tab.is_disabled("Undo")
  tab.click("Make that move")
  expect noted(tab, 1) == ["B2, ice"] and cells(tab, 2) == "##.......#_"
  tab.click("Undo")
  expect noted(tab, 1) == [] and cells(tab, 2) == "#........#_"

  jot(tab, "Ice", "B2", 1)
  tab.click("Hint")
  expect tab.is_visible("Step 1 of 1") and tab.has_text(css(".why"), "B has no tag")
}

test "a note saves the step that would have argued it" {
  tab = open_tab("/")
  tab.press_in("B hanging tip", "down")
  tab.press_in("C rising tip", "up")
  tab.click("Hint")
  expect tab.is_visible("Step 1 of 2") and tab.value("Time") == "12"
  expect tab.has_text(css(".why"), "row 5 has 3 cells of ice, and A, C and D already make that up")
  jot(tab, "Air", "B5", 3)
  tab.press("1")
  tab.click("Hint")
  expect tab.is_visible("B's hanging spike grows by 1 each winter.")
    and tab.is_visible("Step 1 of 1")
  expect tab.value("Time") == "12" and lit(tab, "used") == ["B5"] and tab.count(css(".from b")) == 0
  tab.press("2")
  expect tab.texts(css(".from b")) == ["3"]
  tab.click("Make that move")
  expect rates(tab, "B hanging") == "+1"
}

test "a hint only points out a false note, and its move only rubs that out" {
  tab = open_tab("/")
  jot(tab, "Ice", "B5", 1)
  tab.press("3")
  tab.click("Hint")
  expect tab.texts(css(".coach")) == ["Your note of ice in B5 in winter 1 is wrong."]
  expect tab.value("Time") == "0"
    and lit(tab, "argued") == ["B5"]
    and tab.count(css(".hinted")) == 0
  tab.click("Make that move")
  expect cells(tab, 2) == "#........#_" and [1, 2, 3].all(winter => noted(tab, winter) == [])
}

test "walking a long argument to its end and back changes nothing" {
  set_time_limit(120s)
  puzzle = Cave.charted(12).puzzle()
  var work = Work.blank(puzzle.surveys)
  for _ in 0..14 {
    correction = find_correction(puzzle, work.sketch) else panic("it's solved")
    correction.apply(puzzle, edit work.sketch)
  }

  tab = open_tab("/?cave=12")
  store_work(tab, :charted(12), work)
  saved = saved_text(tab)
  tab.press("h")
  var said = tab.texts(css(".why"))
  while tab.is_enabled("Next step") {
    tab.press("n")
    said.append(tab.texts(css(".why")))
  }

  conclusion = "F's rising spike starts at least 3 cells long."
  expect said.size > 2 and said[said.size - 1].ends_with(conclusion)
  for words in said.reversed() {
    expect tab.texts(css(".coach p")) == [conclusion, words]
    tab.press("b")
  }

  expect tab.is_disabled("Undo") and saved_text(tab) == saved
}

test "the move of a long argument about B changes only B's sketch" {
  set_time_limit(120s)
  puzzle = Cave.charted(7).puzzle()
  var work = Work.blank(puzzle.surveys)
  for _ in 0..10 {
    hint = find_hint(puzzle, work) else panic("it's solved")
    hint.apply(puzzle, edit work)
    work = work_of(work.sketch)
  }

  tab = open_tab("/?cave=7")
  store_work(tab, :charted(7), work)
  expect tip(tab, "A hanging") == "4"
  tab.click("Hint")
  expect tab.texts(css(".conclusion"))[0].starts_with("B's ")
  expect tab.texts(css(".walk > span")) == ["Step 1 of 23"]
  tab.click("Make that move")
  tab.press("1")
  expect tip(tab, "A hanging") == "4"

  for at, draft in saved_work(tab, :charted(7)).sketch.drafts {
    expect (draft != work.sketch.drafts[at]) == (at == 1)
  }
}

test "hints can finish a new cave" {
  tab = open_tab("/?cave=small-1")
  solve_by_hints(tab)
  expect tab.is_visible("Solved")
  tab.click("Next cave")
  expect tab.address().starts_with("/?cave=small-") and not tab.is_visible("Solved")
}

test "a hint stays open past either end of its steps, and through a change of pen or winter" {
  tab = open_tab("/?cave=1")
  for key in ["h", "b"] { tab.press(key) }
  expect tab.is_visible("Step 1 of 2")
  for key in ["n", "n", "n", "i", "3"] { tab.press(key) }
  expect tab.is_visible("Step 2 of 2") and tab.is_visible("Make that move")

  // The work outlasts a reload, but Undo and Redo don't.
  for rate in [1, 2] { tab.click("B rising rate {rate}") }
  tab.click("Undo")
  expect tab.is_enabled("Undo") and tab.is_enabled("Redo")
  tab.reload()
  expect rates(tab, "B rising") == "+2 +3" and tab.is_disabled("Undo") and tab.is_disabled("Redo")
}

test "a hint is put away once the player makes a move of their own" {
  tab = open_tab("/")
  tab.click("Hint")
  tab.click("C rising rate 1")
  expect tab.is_visible("Hint") and tab.count(css(".hinted")) == 0
}

// A hint's move is only proved safe for the sketch that it was found for.
test "a hint is put away by Undo, by Redo and by a move in another tab" {
  (one, two) = (open_tab("/"), open_tab("/"))
  one.click("B rising rate 1")
  for (tab, step) in [(one, "Undo"), (one, "Redo"), (two, "C rising rate 1")] {
    one.click("Hint")
    expect one.is_visible("Make that move")
    tab.click(step)
    expect one.is_visible("Hint") and one.count(css(".hinted")) == 0
  }
}

test "holding down H shows a hint, but doesn't make its move" {
  tab = open_tab("/")
  tab.key_down("h")
  tab.key_repeat("h")
  tab.key_up("h")
  expect tab.is_visible("Make that move") and tab.is_disabled("Undo")
}

test "a hint keeps its words while its tip is dragged" {
  tab = open_tab("/")
  tab.click("Hint")
  point_at_cell(tab, "B1")
  tab.pointer_down()
  for (row, drawn) in [(2, "##.......#_"), (7, "#######..#_")] {
    point_at_cell(tab, "B{row}")
    expect cells(tab, 2) == drawn
    expect tab.texts(css(".conclusion")) == ["B's hanging spike starts at least 2 cells long."]
  }
}

test "a hint about a row that's already full says so" {
  tab = open_tab("/?cave=7")
  tab.click("Hint")
  expect tab.texts(css(".why"))[0]
    == "In winter 1, row 3 has 2 cells of ice, and D and E already make that up. So C3 is air."
}

// The tests word a hint for themselves, apart from the page's words.stet and reasons.stet.
const letters: List<Text> = ["A", "B", "C", "D", "E", "F", "G", "H"]

fn cells_text(count: Int) -> Text {
  if count == 1 { "1 cell" } else { "{count} cells" }
}

// Checks a step that reads a total against the answer, for the winter that's showing and the row
// that's lit.
fn expect_true_total(tab: BrowserTab, answer: [Column], words: Str) {
  winter = Winter.all[(tab.value("Time").to_int() else panic("no time is showing")) / 6]
  lit_row = tab.texts(css(".row-lines .hinted"))[0]
  row = (lit_row.to_int() else panic("a row has no number")) - 1
  var icy = List<Text>()
  for at, column in answer {
    if column.has_ice(winter, row) { icy.push(letters[at]) }
    cell = "{letters[at]}{lit_row}"
    is_named = words.cut_text(" So ").1?.contains(cell) == true
    expect tab.count(css(".argued[data-cell={cell}]")) == Int(is_named)
    expect not is_named or words.ends_with("ice.") == column.has_ice(winter, row)
  }

  opening = "In winter {winter.number}, row {lit_row} has"
  last = icy.last() else {
    expect words.starts_with("{opening} no ice at all.")
    return
  }

  named = if icy.size == 1 { last } else { "{icy[..icy.size - 1].join(", ")} and {last}" }
  expect ["{named} already", "only {named} isn't", "only {named} aren't"].any(
    it => words.starts_with("{opening} {cells_text(icy.size)} of ice, and {it}")
  )
}

// Every conclusion that would be true of a spike, and rules out the start that's sketched for it.
fn true_starts(truth: Spike, sketched: Int) -> List<Text> {
  if sketched == truth.start { return [] }
  var said: List<Text> = [
    "starts {cells_text(truth.start)} long.",
    "can't start {cells_text(sketched)} long.",
  ]
  for length in sketched + 1..=truth.start {
    said.push("starts at least {cells_text(length)} long.")
  }

  for length in truth.start..sketched { said.push("starts at most {cells_text(length)} long.") }
  said
}

// Checks the hint that's showing against the answer, and returns its words.
fn read_hint(tab: BrowserTab, answer: [Column]) -> Text {
  [conclusion] = tab.texts(css(".conclusion")) else panic("no hint is showing")
  side = if conclusion.contains("hanging spike") { Side.hanging } else { Side.rising }
  (letter, some(finding)) =
    conclusion.cut_text("'s {side.name} spike ") else panic("it names no spike")
  at = letters.find(letter) else panic("it names no column")
  (spike, truth) = ("{letter} {side.name}", answer[at].spike(side))
  var reason = ""
  loop {
    words = tab.texts(css(".why"))[0]
    reason.add(words)
    if tab.count(css(".column.cited")) == 0 { expect_true_total(tab, answer, words) }
    if tab.is_disabled("Next step") { break }
    tab.press("n")
  }

  expect reason.ends_with(conclusion) and tab.name_of(css(".column.cited")) == "Column {letter}"

  // Just that spike is lit, and its rates only if the hint is about them.
  is_about_rates = finding.starts_with("grows by ")
  expect tab.count(css(".rates.hinted")) == Int(is_about_rates)
  expect tab.count(css(".rates.hinted [aria-label='{spike} rate 1']")) == Int(is_about_rates)
  expect tab.count(css(".tip.hinted")) == tab.count("{spike} tip")
  expect tab.count(css(".tip.hinted[aria-label='{spike} tip']")) == tab.count("{spike} tip")

  if is_about_rates {
    expect finding.contains(" {truth.rate} ")
  } else {
    tab.click("Winter 1")
    sketched = tip(tab, spike).to_int() else panic("its length is no number")
    expect true_starts(truth, sketched).has(finding)
  }

  "{reason} {conclusion}"
}

test "each hint on the page is true as it's worded, and shows its own winter, row and spike" {
  set_time_limit(120s)
  var said = ""
  for cave in [Cave.charted(7), Cave.charted(8)] {
    answer = cave.puzzle().answer
    tab = open_tab("/?cave={cave.id()}")
    for _ in 0..3 { tab.press_in("D rising tip", "up") }
    for _ in 0..100 {
      if tab.is_visible("Solved") { break }
      tab.click("Hint")
      said.add(read_hint(tab, answer))
      tab.click("Make that move")
    }

    expect tab.is_visible("Solved")
  }

  // Between them, these caves call for each kind of hint.
  for words in [
    "tag says", "no ice at all", "already make", "rock or air", "at least", "at most",
    "grows by",
  ] {
    expect said.contains(words)
  }
}
