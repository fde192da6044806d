// Reads and writes the save in a tab's storage.
import json
import test_tabs { BrowserTab }
import ../../rules/cave { Cave }
import ../../rules/progress { Progress }
import ../../rules/work { Work }

pub fn saved_work(tab: BrowserTab, cave: Cave) -> Work {
  saved = tab.stored(:local, "three-winters.progress") else json.encode(Progress {})
  json.decode<Progress>(saved).work(cave, cave.puzzle().surveys)
}
