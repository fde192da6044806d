// When the page scrolls by itself, and how it's kept still under a drag. scrolling.css says how
// much room is left around what's scrolled to.
import page
import ../state/game
import ../state/hints
import ./ids { cell_id, row_id }

// This repeats the test for a phone in style.css, which says why.
const phone = "(width < 900px), (height < 500px)"

// How many pixels an open hint takes above a phone's dock, with a gap on each side.
pub var hint_room = 0.0

task reveal_roof {
  restart on game.cave

  Window.scroll("stage", 0, 0)
}

task reveal_hint {
  run while hints.open is not none
  restart on hints.open, hints.steps_walked

  loop {
    await reveal_step()

    // The words wrap anew if the phone is turned. Its height also changes as the player scrolls.
    (width, _) = Window.size()
    while Window.size().0 == width { await Window.wait_for(["resize"]) }
  }
}

// On a phone, the hint's words lie over the cave, and might hide the cells that they cite.
fn reveal_step() {
  await next_draw()
  words = if Window.matches_media(phone) { page.rect("#coach") } else { none }
  @hint_room = if words is some(box) { box.height + 8.0 } else { 0.0 }

  await next_draw()
  for note in hints.used + hints.settled { Window.scroll_into_view(cell_id(note.column, note.row)) }

  if hints.cited_total is some(reading) { Window.scroll_into_view(row_id(reading.row)) }
  Window.scroll_into_view("coach")
}

// On a phone, the Solved box is below the cave. If there's no room for both, the cave stays in
// view.
task reveal_win {
  restart on game.cave

  loop {
    await until not game.is_solved
    await until game.is_solved

    // A tap's click comes after its move, and would land on whatever had scrolled under the finger.
    await sleep(300ms)
    if not game.is_solved { continue }
    Window.scroll_into_view("coach")
    Window.scroll_into_view("cave")
  }
}

// On a phone, a drag can shorten the notebook below, and a page that's too short is scrolled back.
// So this box props the page open, down to where the window ended when it was last pressed.
pub view StillBox(children: view(), ...div) {
  // How far down the window the box was then.
  var pressed_top: F64? = none

  <div
    class="still"
    style.--pressed-top={if @pressed_top is some(top) { "{top}px" }}
    on.pointerdown={@pressed_top = event.client_y - event.y}
    ...
  >
    children()
  </div>
}
