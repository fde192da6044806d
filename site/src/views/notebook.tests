import test_tabs { BrowserTab, css, open_tab }
import ../rules/cave { Cave }
import ../rules/ice { Column, Side, Spike }
import ../tests/helpers/pointer { point_at_cell }
import ../tests/helpers/screen { cells, tip }

test "when every total matches and the cave isn't solved, the advice points to the pillars" {
  expect advice(:second, [true, true, true])
    == "Every total matches. Now check that each known pillar joins in its own winter."
}

test "the advice names the first winter that doesn't fit" {
  expect advice(:first, [true, true, false])
    == "Winter 1 fits, though other sketches might too. Try it against winter 3."
}

const letters: List<Text> = ["A", "B", "C", "D", "E", "F", "G", "H"]

fn cells_text(count: Int) -> Text {
  if count == 1 { "1 cell" } else { "{count} cells" }
}

// Checks a step that reads a total against the answer, for the winter that's showing and the row
// that's lit.
fn expect_true_total(tab: BrowserTab, answer: [Column], words: Str) {
  winter = Winter.all[(tab.value("Time").to_int() else panic("no time is showing")) / 6]
  lit_row = tab.texts(css(".row-lines .hinted"))[0]
  row = (lit_row.to_int() else panic("a row has no number")) - 1
  var icy = List<Text>()
  for at, column in answer {
    if column.has_ice(winter, row) { icy.push(letters[at]) }
    cell = "{letters[at]}{lit_row}"
    is_named = words.cut_text(" So ").1?.contains(cell) == true
    expect tab.count(css(".argued[data-cell={cell}]")) == Int(is_named)
    expect not is_named or words.ends_with("ice.") == column.has_ice(winter, row)
  }

  opening = "In winter {winter.number}, row {lit_row} has"
  last = icy.last() else {
    expect words.starts_with("{opening} no ice at all.")
    return
  }

  named = if icy.size == 1 { last } else { "{icy[..icy.size - 1].join(", ")} and {last}" }
  expect ["{named} already", "only {named} isn't", "only {named} aren't"].any(
    it => words.starts_with("{opening} {cells_text(icy.size)} of ice, and {it}")
  )
}

// Every conclusion that would be true of a spike, and rules out the start that's sketched for it.
fn true_starts(truth: Spike, sketched: Int) -> List<Text> {
  if sketched == truth.start { return [] }
  var said: List<Text> = [
    "starts {cells_text(truth.start)} long.",
    "can't start {cells_text(sketched)} long.",
  ]
  for length in sketched + 1..=truth.start {
    said.push("starts at least {cells_text(length)} long.")
  }

  for length in truth.start..sketched { said.push("starts at most {cells_text(length)} long.") }
  said
}

// Checks the hint that's showing against the answer, and returns its words.
fn read_hint(tab: BrowserTab, answer: [Column]) -> Text {
  [conclusion] = tab.texts(css(".conclusion")) else panic("no hint is showing")
  side = if conclusion.contains("hanging spike") { Side.hanging } else { Side.rising }
  (letter, some(finding)) =
    conclusion.cut_text("'s {side.name} spike ") else panic("it names no spike")
  at = letters.find(letter) else panic("it names no column")
  (spike, truth) = ("{letter} {side.name}", answer[at].spike(side))
  var reason = ""
  loop {
    words = tab.texts(css(".why"))[0]
    reason.add(words)
    if tab.count(css(".column.cited")) == 0 { expect_true_total(tab, answer, words) }
    if tab.is_disabled("Next step") { break }
    tab.press("n")
  }

  expect reason.ends_with(conclusion) and tab.name_of(css(".column.cited")) == "Column {letter}"

  // Just that spike is lit, and its rates only if the hint is about them.
  is_about_rates = finding.starts_with("grows by ")
  expect tab.count(css(".rates.hinted")) == Int(is_about_rates)
  expect tab.count(css(".rates.hinted [aria-label='{spike} rate 1']")) == Int(is_about_rates)
  expect tab.count(css(".tip.hinted")) == tab.count("{spike} tip")
  expect tab.count(css(".tip.hinted[aria-label='{spike} tip']")) == tab.count("{spike} tip")

  if is_about_rates {
    expect finding.contains(" {truth.rate} ")
  } else {
    tab.click("Winter 1")
    sketched = tip(tab, spike).to_int() else panic("its length is no number")
    expect true_starts(truth, sketched).has(finding)
  }

  "{reason} {conclusion}"
}

test "each hint on the page is true as it's worded, and shows its own winter, row and spike"
    with test_tabs {
  set_time_limit(120s)
  var said = ""
  for cave in [Cave.charted(7), Cave.charted(8)] {
    answer = cave.puzzle().answer
    tab = open_tab("/?cave={cave.id()}")
    for _ in 0..3 { tab.press_in("D rising tip", "up") }
    for _ in 0..100 {
      if tab.is_visible("Solved") { break }
      tab.click("Hint")
      said.add(read_hint(tab, answer))
      tab.click("Make that move")
    }

    expect tab.is_visible("Solved")
  }

  // Between them, these caves call for each kind of hint.
  for words in [
    "tag says", "no ice at all", "already make", "rock or air", "at least", "at most",
    "grows by",
  ] {
    expect said.contains(words)
  }
}

test "a hint about a row that's already full says so" with test_tabs {
  tab = open_tab("/?cave=7")
  tab.click("Hint")
  expect tab.texts(css(".why"))[0]
    == "In winter 1, row 3 has 2 cells of ice, and D and E already make that up. So C3 is air."
}

test "a hint keeps its words while its tip is dragged" with test_tabs {
  tab = open_tab("/")
  tab.click("Hint")
  point_at_cell(tab, "B1")
  tab.pointer_down()
  for (row, drawn) in [(2, "##.......#_"), (7, "#######..#_")] {
    point_at_cell(tab, "B{row}")
    expect cells(tab, 2) == drawn
    expect tab.texts(css(".conclusion")) == ["B's hanging spike starts at least 2 cells long."]
  }
}
