.sheet { position: absolute; inset: 0; z-index: 1; pointer-events: none; user-select: none; -webkit-user-select: none }
.sheet.has-pen { pointer-events: auto }

/* A sign keeps to the left of its cell, clear of the spike and of its tip's knob. */
.spot {
  position: absolute; display: grid; grid-template-columns: max(34%, 17px); place-items: center; justify-content: start;
  left: calc(100% * var(--at) / var(--columns)); width: calc(100% / var(--columns)); min-width: 0;
  top: calc(100% * var(--row) / var(--rows)); height: calc(100% / var(--rows)); min-height: 0;
  padding: 0; border-radius: 5px; opacity: 1; cursor: default;
}

/* A finger draws from a cell that takes a note, and scrolls the page from anywhere else. */
.spot[aria-disabled=false] { cursor: crosshair; touch-action: none }
.spot:focus-visible { outline: 2px solid #fff; outline-offset: -2px }

@container (width < 600px) {
  .sheet { --sign: 11px }
}
