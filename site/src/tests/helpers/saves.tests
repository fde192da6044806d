// Reads and writes the save in a tab's storage.
import json
import test_tabs { BrowserTab }
import ../../rules/cave { Cave }
import ../../rules/progress { Progress }
import ../../rules/work { Work }

// The tests spell the key for themselves, so that they'd notice if the page's were changed.
const key = "three-winters.progress"

pub fn saved_text(tab: BrowserTab) -> Text? { tab.stored(:local, key) }

pub fn saved_progress(tab: BrowserTab) -> Progress {
  json.decode<Progress>(saved_text(tab) else return Progress {})
}

pub fn saved_work(tab: BrowserTab, cave: Cave) -> Work {
  saved_progress(tab).work(cave, cave.puzzle().surveys)
}

// The page takes this for another tab's save. If it isn't heard, the page is left behind.
pub fn store_text(tab: BrowserTab, text: Str, is_heard: Bool = true) {
  tab.store(:local, key, text, is_heard: is_heard)
}

// Records work as the page would, with a tick if it solves its cave.
pub fn record(edit progress: Progress, cave: Cave, work: Work) {
  progress.record(cave, work, work.sketch.solves(cave.puzzle()))
}

// Stores a save that has nothing but this work.
pub fn store_work(tab: BrowserTab, cave: Cave, work: Work) {
  var progress = Progress {}
  record(edit progress, cave, work)
  store_text(tab, json.encode(progress))
}

// Changes some of the saved text, and reloads.
pub fn damage_save(tab: BrowserTab, sound: Str, damaged: Str) {
  text = saved_text(tab) else panic("nothing was saved")
  expect text.contains(sound)
  store_text(tab, text.replace(sound, damaged))
  tab.reload()
}
