.sheet { position: absolute; inset: 0; pointer-events: none; user-select: none; -webkit-user-select: none }
.sheet.has-pen { pointer-events: auto }

/* A sign keeps to the left of its cell, clear of the spike and of its tip's knob. */
.spot {
  position: absolute; z-index: var(--layer-controls); display: grid; grid-template-columns: max(34%, 17px); place-items: center; justify-content: start;
  left: calc(100% * var(--at) / var(--columns)); width: calc(100% / var(--columns)); min-width: 0;
  top: calc(100% * var(--row) / var(--rows)); height: calc(100% / var(--rows)); min-height: 0;
  padding: 0; border-radius: 5px; opacity: 1; cursor: default;
}

/* A finger draws from a cell that takes a note, and scrolls the page from anywhere else. */
.spot[aria-disabled=false] { cursor: crosshair; touch-action: none }
.spot:focus-visible { outline: 2px solid #fff; outline-offset: -2px }

/* A hint's step has a broken line round the cells that it uses, and a full one round those that it
   settles. One from another winter has that winter's number. */
:is(.used, .argued)::before { content: ""; position: absolute; inset: 1px; border: 2px dashed var(--lamp); border-radius: inherit }
.spot.argued::before { border-style: solid; background: #ffc46b40 }
.from { position: absolute; left: -3px; bottom: -2px; display: flex; gap: 1px }
.from b { padding: 0 2px; border-radius: 3px; background: var(--winter); color: #0b1424; font-size: calc(var(--sign, 14px) * 0.85); line-height: 1.15 }

@container (width < 600px) {
  .sheet { --sign: 11px }
}
