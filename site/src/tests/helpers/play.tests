// Makes moves. Most page tests play the first cave, whose answer is below. Each spike is written as
// start + rate.
//
//     column   rows   hanging   rising
//       A      3-9                        a pillar from the start
//       B      1-10    2 + 1     1 + 2
//       C      2-11    3 + 1     3 + 2    known to join in winter 3
//       D      4-10                       a pillar from the start
import test_tabs { BrowserTab }
import ./screen { spot }

// Puts the first cave's starts right, with the keyboard.
pub fn place_starts(tab: BrowserTab) {
  tab.press_in("B hanging tip", "down")
  for _ in 0..2 {
    tab.press_in("C hanging tip", "down")
    tab.press_in("C rising tip", "up")
  }
}

// Solves the first cave.
pub fn solve(tab: BrowserTab) {
  place_starts(tab)
  for letter in ["B", "C"] {
    for rate in ["hanging rate 2", "hanging rate 3", "rising rate 1", "rising rate 3"] {
      tab.click("{letter} {rate}")
    }
  }
}

// Solves whichever cave is open.
pub fn solve_by_hints(tab: BrowserTab) {
  for _ in 0..200 {
    if tab.is_visible("Solved") { return }
    tab.press("h")
  }

  panic("the hints didn't solve the cave")
}

// Presses a cell with the "Ice" or the "Air" pen, by the keyboard, and leaves that pen chosen.
pub fn jot(tab: BrowserTab, pen: Str, cell: Str, winter: Int) {
  tab.press("{winter}")
  tab.press_in("{pen} pen", "enter")
  tab.press_in(spot(cell), "enter")
}
