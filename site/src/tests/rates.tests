// Crossing out rates, and the ice that depends on them.
import test_tabs { css, open_tab }
import ./helpers/screen { cells, rates, survey }

with test_tabs

test "a later winter shows the sure ice, and how far the undecided rates could take it" {
  tab = open_tab("/")
  expect cells(tab, 2) == "#........#_" and cells(tab, 3) == "_#........#"
  tab.click("Winter 2")
  expect cells(tab, 2) == "##??..??##_"
  tab.click("Winter 3")
  expect cells(tab, 3) == "_###????###"
}

test "crossing out rates narrows the ice and decides the totals" {
  tab = open_tab("/")
  tab.click("Winter 2")
  tab.click("B hanging rate 1")
  expect rates(tab, "B hanging") == "+2 +3" and rates(tab, "B rising") == "+1 +2 +3"
  expect cells(tab, 2) == "###?..??##_"
  tab.click("B hanging rate 2")
  expect survey(tab, "second") == "1✓ 2✓ 3✓ 3? 3? 2✓ 3? 4? 4? 3✓ 1✓"
  tab.click("C hanging rate 1")
  expect survey(tab, "second") == "1✓ 2✓ 3✓ 3+1 3? 2✓ 3? 4? 4? 3✓ 1✓"
  tab.click("B hanging rate 3")
  expect rates(tab, "B hanging") == "+1 +2 +3"
}

test "rates aren't asked of a pillar that stood by the second winter" {
  tab = open_tab("/?cave=9")
  expect tab.texts(css(".heading"))
    == ["A Winter 2", "B", "C Winter 3", "D", "E", "F", "G Winter 1"]
  asked =
    "ABCDEFG".chars.list().map(it => tab.count(css("[aria-label='Column {it}'] .rates button")))
  expect asked == [0, 6, 6, 6, 6, 6, 0]
}
