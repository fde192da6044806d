// The surveys' totals, and how they're marked against the sketch.
import test_tabs { css, open_tab }
import ./helpers/screen { survey }

with test_tabs

test "the surveys show their totals, and how a blank sketch stands against them" {
  tab = open_tab("/")
  expect survey(tab, "first") == "1✓ 2−1 2−1 3−1 2✓ 2✓ 2✓ 2✓ 3−1 3−1 1✓"
  expect survey(tab, "second") == "1✓ 2✓ 3? 3? 3? 2✓ 3? 4? 4? 3✓ 1✓"
  expect survey(tab, "third") == "1✓ 2✓ 3✓ 4? 3? 4? 4? 4? 4✓ 3✓ 1✓"
}

test "a screen reader is told what each total's mark means" {
  tab = open_tab("/")
  for _ in 0..4 { tab.press_in("B hanging tip", "down") }
  marks = [1, 5, 9].map(row => tab.name_of(css(".survey.winter-first li:nth-child({row}) .mark")))
  expect marks == ["matched", "you have 1 too many", "you have 1 too few"]
}

test "a mark gives the whole amount by which its row is off, to the eye and to a screen reader" {
  tab = open_tab("/?cave=12")
  mark = css(".survey.winter-first li:nth-child(7) .mark")
  expect survey(tab, "first") == "2✓ 2−1 3−1 2−2 2✓ 3−2 3−3 2−2 0✓ 1−1 1✓ 1−1 3−1 2−1 1−1 2✓ 2−2 2✓"
  expect tab.name_of(mark) == "you have 3 too few"

  // A, B and C then fill rows 1 to 7, and D fills rows 3 to 9.
  tab.visit("/?cave=8")
  for letter in ["A", "B", "C", "D"] {
    for _ in 0..6 { tab.press_in("{letter} hanging tip", "down") }
  }

  expect survey(tab, "first") == "3✓ 1+2 1+3 0+4 0+4 0+4 2+4 1✓ 2−1 1✓ 2−2 2✓ 2−2 2−1 2−1 1✓"
  expect tab.name_of(mark) == "you have 4 too many"
}

test "each kind of mark has its own look and its own words" {
  tab = open_tab("/")
  for _ in 0..4 { tab.press_in("B hanging tip", "down") }
  for (winter, row, kind, meaning) in [
    ("first", 1, "matched", "matched"),
    ("first", 5, "over", "you have 1 too many"),
    ("first", 9, "short", "you have 1 too few"),
    ("second", 9, "open", "depends on the rates"),
  ] {
    total = ".survey.winter-{winter} li:nth-child({row})"
    expect tab.attribute(css(total), "data-verdict") == kind
    expect tab.name_of(css("{total} .mark")) == meaning
  }
}
