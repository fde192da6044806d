// Generated sessions, in which two tabs share what's saved. They only use the keyboard, so they can
// run in the simulated browser, which is much quicker.
import test_tabs { BrowserTab, open_tab, wait }
import ./rules/samples { solved_work }
import ./tests/helpers/play { jot }
import ./tests/helpers/saves { store_work }

with test_tabs

type Step = undo | redo | clear | play | slide | pause_to_think
type Steps = List<(Bool, Step)> where it.size <= 10

fn press_if_offered(tab: BrowserTab, button: Str) {
  if tab.count(button) > 0 and not tab.is_disabled(button) { tab.press_in(button, "enter") }
}

test "time never moves by itself in a cave that's unsolved" (steps: Steps) {
  set_time_limit(120s)
  tabs = [open_tab("/"), open_tab("/")]
  store_work(tabs[0], :charted(1), solved_work(:charted(1)))
  tabs[0].press_in("Play", "enter")
  for (is_second, step) in steps {
    tab = tabs[Int(is_second)]
    match step {
      :undo => press_if_offered(tab, "Undo")
      :redo => press_if_offered(tab, "Redo")
      :clear => press_if_offered(tab, "Clear")
      :play => press_if_offered(tab, "Play")
      :slide => tab.type("Time", "6")
      :pause_to_think => wait(1s)
    }
  }

  before = tabs.map(tab => tab.value("Time"))
  wait(10s)
  for at, tab in tabs {
    expect tab.is_visible("Solved") or tab.value("Time") == before[at]
  }
}

type Errand = make_a_move | choose_a_cave
type Errands = List<(Bool, Errand)> where it.size <= 4

test "the page opens in whichever cave was last chosen or moved in" (errands: Errands) {
  set_time_limit(120s)
  tabs = [open_tab("/?cave=1"), open_tab("/?cave=2")]
  var latest = tabs[1].title()
  for done, (is_second, errand) in errands {
    tab = tabs[Int(is_second)]
    match errand {
      :make_a_move => tab.press_in("B rising rate 1", "enter")
      :choose_a_cave => tab.visit("/?cave={3 + done % 3}")
    }

    latest = tab.title()
  }

  expect open_tab("/").title() == latest
}

type Deed = move_here | undo_here | redo_here | ask_here | move_in_same_cave | move_in_other_cave
type Deeds = List<(Deed, Bool)> where it.size <= 8

fn make_move(tab: BrowserTab, is_note: Bool) {
  if is_note { jot(tab, "Air", "B5", 1) } else { tab.press_in("B rising rate 1", "enter") }
}

test "Undo, Redo and a hint last until another tab changes the same cave" (deeds: Deeds) {
  set_time_limit(120s)
  (here, same, other) = (open_tab("/?cave=1"), open_tab("/?cave=1"), open_tab("/?cave=2"))
  var undos = 0, redos = 0, has_hint = false
  for (deed, is_note) in deeds {
    match deed {
      :move_here => {
        make_move(here, is_note)
        (undos, redos, has_hint) = (undos + 1, 0, false)
      }
      :undo_here => if undos > 0 {
        here.press_in("Undo", "enter")
        (undos, redos, has_hint) = (undos - 1, redos + 1, false)
      }
      :redo_here => if redos > 0 {
        here.press_in("Redo", "enter")
        (undos, redos, has_hint) = (undos + 1, redos - 1, false)
      }
      :ask_here => {
        press_if_offered(here, "Hint")
        has_hint = true
      }
      :move_in_same_cave => {
        make_move(same, is_note)
        (undos, redos, has_hint) = (0, 0, false)
      }
      :move_in_other_cave => make_move(other, is_note)
    }

    expect here.is_enabled("Undo") == (undos > 0) and here.is_enabled("Redo") == (redos > 0)
    expect here.is_visible("Make that move") == has_hint
  }
}
