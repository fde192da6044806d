// The page's address, which says which cave is open.
import router
import widgets/toasts
import ../rules/cave { Cave, seed_count }
import ../rules/generator { CaveSize }
import ./saves

// An address that names no cave leads to wherever the player was when the page opened.
var resumed = saves.last_cave else Cave.charted(1)

pub live open_cave = Cave.parse(router.query("cave") else "") else @resumed

// Two friends might otherwise think that they share a cave. The notice goes when the task restarts.
task report_wrong_link {
  restart on @open_cave

  linked = router.query("cave") else return
  if linked.is_empty() or Cave.parse(linked) is not none { return }
  router.replace("?cave={@open_cave.id()}")
  notice = "That link names no cave, so {@open_cave.name()} was opened instead."
  _ = await toasts.show_with_button(notice, "OK", kind: :warning, duration: 0s)
}

fn visit(destination: Cave) { router.push("?cave={destination.id()}") }

pub fn explore(size: CaveSize) { visit(:uncharted(size, Random.below(seed_count))) }

// After the last charted cave come large uncharted ones.
pub fn visit_next() {
  match @open_cave {
    :charted(number) => if saves.progress.next_charted(number) is some(next) {
      visit(:charted(next))
    } else {
      explore(:large)
    }
    :uncharted(size, _) => explore(size)
  }
}
