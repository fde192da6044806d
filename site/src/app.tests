// These play the first cave, whose answer is below. Each spike is written as start + rate.
//
//     column   rows   hanging   rising
//       A      1-10    2 + 1     1 + 2
//       B      2-11    3 + 1     3 + 2    known to join in winter 3
import test_tabs { css, open_tab }
import ./reading { cells, survey }

with test_tabs

test "the surveys show their totals, and how a blank sketch stands against them" {
  tab = open_tab("/")
  expect survey(tab, "first") == "1✓ 2−1 1−1 1−1 0✓ 0✓ 0✓ 0✓ 1−1 2−1 1✓"
  expect survey(tab, "second") == "1✓ 2✓ 2? 1? 1? 0✓ 1? 2? 2? 2✓ 1✓"
  expect survey(tab, "third") == "1✓ 2✓ 2✓ 2? 1? 2? 2? 2? 2✓ 2✓ 1✓"
}

test "a later winter shows the sure ice, and how far the undecided rates could take it" {
  tab = open_tab("/")
  expect cells(tab, 1) == "#........#_" and cells(tab, 2) == "_#........#"
  tab.click("Winter 2")
  expect cells(tab, 1) == "##??..??##_"
  tab.click("Winter 3")
  expect cells(tab, 2) == "_###????###"
}

test "a link names a cave, and a broken one leads to the first" {
  expect open_tab("/?cave=5").title() == "The Old King · Three Winters in the Cave"
  expect open_tab("/?cave=large-7").count(css(".cave .ice-column")) == 8
  expect open_tab("/?cave=99", browser: "other").title() == "The Porch · Three Winters in the Cave"
}
