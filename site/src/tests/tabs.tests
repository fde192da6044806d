// Tabs that share what's saved. The generated sessions at the end only use the keyboard, so they
// can run in the simulated browser, which is much quicker.
import test_tabs { BrowserTab, open_tab, wait }
import ../rules/samples { solved_work }
import ./helpers/play { jot, solve }
import ./helpers/saves { saved_text, store_text, store_work }
import ./helpers/screen { noted, rates, tip }

with test_tabs

test "the page opens in the cave that was last played, though another was looked at meanwhile" {
  tab = open_tab("/?cave=small-7")
  open_tab("/?cave=5").close()
  tab.click("A rising rate 1")
  tab.close()
  expect open_tab("/").title() == "Small cave 7 · Three Winters in the Cave"
}

test "two tabs build on each other's moves, and neither can undo the other's" {
  (one, two) = (open_tab("/"), open_tab("/"))
  one.click("B rising rate 1")
  two.click("B rising rate 2")
  expect rates(one, "B rising") == "+3" and one.is_disabled("Undo")
  two.click("Undo")
  expect rates(one, "B rising") == "+2 +3"
}

test "Undo outlasts a move in another cave, but not one in its own" {
  (one, two) = (open_tab("/?cave=1"), open_tab("/?cave=2"))
  one.press_in("B hanging tip", "down")
  one.click("Clear")
  two.press_in("A hanging tip", "down")
  expect one.is_enabled("Undo")
  one.click("Undo")
  expect tip(one, "B hanging") == "2"
  expect tip(two, "A hanging") == "2"
  expect one.is_enabled("Undo") and one.is_enabled("Redo")
  two.visit("/?cave=1")
  two.press_in("C hanging tip", "down")
  expect one.is_disabled("Undo") and one.is_disabled("Redo")
}

test "another tab's note ends Undo and a hint, but only if it's in the same cave" {
  set_time_limit(120s)
  (tab, same, other) =
    (open_tab("/?cave=small-7"), open_tab("/?cave=small-7"), open_tab("/?cave=1"))
  jot(tab, "Air", "B6", 1)
  tab.press("h")
  jot(other, "Ice", "B2", 1)
  expect tab.is_enabled("Undo") and tab.is_visible("Make that move")
  jot(same, "Ice", "B7", 1)
  expect tab.is_disabled("Undo") and tab.is_visible("Hint")
  expect noted(tab, 1) == ["B6, air", "B7, ice"]
}

test "a move keeps its Undo, and another cave's sketch that this tab hadn't heard of" {
  (tab, other) = (open_tab("/?cave=1"), open_tab("/?cave=2", browser: "other"))
  other.click("A rising rate 1")
  store_text(tab, saved_text(other) else panic("nothing was saved"), is_heard: false)
  tab.click("B rising rate 1")
  expect tab.is_enabled("Undo")
  tab.visit("/?cave=2")
  expect rates(tab, "A rising") == "+2 +3"
}

test "the playback stops when another tab opens the cave again" {
  (one, two) = (open_tab("/"), open_tab("/"))
  solve(one)
  two.click("Clear")
  wait(5s)
  expect not one.is_visible("Solved") and one.value("Time") == "0"
}

type Step = undo | redo | clear | play | slide | pause_to_think
type Steps = List<(Bool, Step)> where it.size <= 10

fn press_if_offered(tab: BrowserTab, button: Str) {
  if tab.count(button) > 0 and not tab.is_disabled(button) { tab.press_in(button, "enter") }
}

test "time never moves by itself in a cave that's unsolved" (steps: Steps) {
  set_time_limit(120s)
  tabs = [open_tab("/"), open_tab("/")]
  store_work(tabs[0], :charted(1), solved_work(:charted(1)))
  tabs[0].press_in("Play", "enter")
  for (is_second, step) in steps {
    tab = tabs[Int(is_second)]
    match step {
      :undo => press_if_offered(tab, "Undo")
      :redo => press_if_offered(tab, "Redo")
      :clear => press_if_offered(tab, "Clear")
      :play => press_if_offered(tab, "Play")
      :slide => tab.type("Time", "6")
      :pause_to_think => wait(1s)
    }
  }

  before = tabs.map(tab => tab.value("Time"))
  wait(10s)
  for at, tab in tabs {
    expect tab.is_visible("Solved") or tab.value("Time") == before[at]
  }
}

type Errand = make_a_move | choose_a_cave
type Errands = List<(Bool, Errand)> where it.size <= 4

test "the page opens in whichever cave was last chosen or moved in" (errands: Errands) {
  set_time_limit(120s)
  tabs = [open_tab("/?cave=1"), open_tab("/?cave=2")]
  var latest = tabs[1].title()
  for done, (is_second, errand) in errands {
    tab = tabs[Int(is_second)]
    match errand {
      :make_a_move => tab.press_in("B rising rate 1", "enter")
      :choose_a_cave => tab.visit("/?cave={3 + done % 3}")
    }

    latest = tab.title()
  }

  expect open_tab("/").title() == latest
}

type Deed = move_here | undo_here | redo_here | ask_here | move_in_same_cave | move_in_other_cave
type Deeds = List<(Deed, Bool)> where it.size <= 8

fn make_move(tab: BrowserTab, is_note: Bool) {
  if is_note { jot(tab, "Air", "B5", 1) } else { tab.press_in("B rising rate 1", "enter") }
}

test "Undo, Redo and a hint last until another tab changes the same cave" (deeds: Deeds) {
  set_time_limit(120s)
  (here, same, other) = (open_tab("/?cave=1"), open_tab("/?cave=1"), open_tab("/?cave=2"))
  var undos = 0, redos = 0, has_hint = false
  for (deed, is_note) in deeds {
    match deed {
      :move_here => {
        make_move(here, is_note)
        (undos, redos, has_hint) = (undos + 1, 0, false)
      }
      :undo_here => if undos > 0 {
        here.press_in("Undo", "enter")
        (undos, redos, has_hint) = (undos - 1, redos + 1, false)
      }
      :redo_here => if redos > 0 {
        here.press_in("Redo", "enter")
        (undos, redos, has_hint) = (undos + 1, redos - 1, false)
      }
      :ask_here => {
        press_if_offered(here, "Hint")
        has_hint = true
      }
      :move_in_same_cave => {
        make_move(same, is_note)
        (undos, redos, has_hint) = (0, 0, false)
      }
      :move_in_other_cave => make_move(other, is_note)
    }

    expect here.is_enabled("Undo") == (undos > 0) and here.is_enabled("Redo") == (redos > 0)
    expect here.is_visible("Make that move") == has_hint
  }
}
