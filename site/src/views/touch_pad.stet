// Fills its parent, and makes a finger's press land just where the finger's middle is.
//
// A browser moves a touch to whichever control it overlaps best, which may be the next column's tip
// or rates. It leaves one alone that lies wholly on a control. So the pad has a click handler,
// which makes it count as a control, and a box that's larger than its parent by more than a
// finger's reach.
pub view TouchPad() {
  <div class="touch-pad" role="presentation" on.click={}></div>
}
