// A click that closes a dialog or opens a cave puts something new under the pointer. That place is
// covered for a moment, so that the second half of a double click or a double tap does nothing.

// This is longer than a slow double click, and over before a player has found their next move.
const cover_time = 700ms

// In pixels from the window's top left corner.
var covered: (F64, F64)? = none

pub action put_over(click: PointerEvent) {
  restart if running

  // Enter and a screen reader click without a pointer.
  @covered = if click.click_count > 0 { (click.client_x, click.client_y) } else { none }

  // A new cave can take a while to make, and a press that comes meanwhile is kept waiting.
  await next_draw()
  await sleep(cover_time)
  @covered = none
}

// It lies under an open dialog, so it does no harm if the click left that open.
pub view Cover() {
  (x, y) = @covered else return

  <div
    class="cover"
    role="presentation"
    style.left="{x}px"
    style.top="{y}px"
    on.mousedown.prevent={}
  ></div>
}
