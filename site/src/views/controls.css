.column {
  position: absolute; user-select: none; -webkit-user-select: none;
  left: calc(100% * var(--at) / var(--columns)); width: calc(100% / var(--columns));
  top: calc(100% * var(--top) / var(--rows)); height: calc(100% * var(--height) / var(--rows));
}

.above, .below { position: absolute; z-index: var(--layer-labels) }
.above { inset: auto 0 calc(100% + var(--chip-gap)); display: flex; flex-direction: column; gap: 3px; align-items: center }
.below { inset: calc(100% + var(--chip-gap)) 0 auto; display: grid; justify-items: center }
.heading { display: flex; flex-direction: var(--rate-flow, row); gap: 0 6px; align-items: center }
.letter { color: #b9c6e0; font: 600 1rem/1.2 var(--font-heading) }

/* A finger on the open air may still scroll the page, but one on a tip always drags it. */
.shaft { position: absolute; inset: 0; z-index: var(--layer-controls); touch-action: manipulation }
.shaft.movable { cursor: pointer }

/* A pen reaches through the tips to the cells beneath. */
.under-pen { pointer-events: none }
.under-pen :is(.above, .below) { pointer-events: auto }
.under-pen .tip { opacity: 0.7 }

.tip {
  position: absolute; left: 0; width: 100%; height: calc(140% / var(--height));
  top: calc(100% * var(--depth) / var(--height)); translate: 0 -50%;
  display: grid; place-content: center; outline: none;
  cursor: ns-resize; touch-action: none; transition: top 0.18s ease-out;
}
.tip span {
  display: grid; place-content: center; width: 21px; height: 21px; border-radius: 50%;
  background: #0b1424; border: 2px solid var(--winter); color: var(--winter);
  font-size: 0.72rem; font-weight: 700; line-height: 1; transition: scale 0.12s;
}
.tip span.unsure { border-style: dotted }
.tip:hover span { scale: 1.2 }
.tip:focus-visible span { scale: 1.2; outline: 2px solid var(--lamp); outline-offset: 2px }

.pillar-tag {
  display: flex; gap: 2px; align-items: center; padding: 1px 5px 1px 3px; border-radius: 9px;
  border: 1px dashed var(--winter); color: var(--winter);
  font-size: 0.66rem; font-weight: 600; line-height: 1.3; white-space: nowrap; cursor: help;
}
.pillar-tag[data-verdict=kept] { border-style: solid; background: var(--winter); color: #0b1424 }
/* This is work left to do, and not a mistake, so it has the color of a short row's mark. */
.pillar-tag[data-verdict=broken] { border: 1px solid var(--lamp); background: #ffc46b1f; color: var(--lamp) }
.word { display: var(--word-display, inline) }

.rates { display: flex; flex-direction: var(--rate-flow, row); gap: 2px; width: var(--rate-width, min(100% - 14px, 96px)) }
.rates button {
  flex: 1; min-width: 0; min-height: 24px; height: 24px; padding: 0; border-radius: 6px;
  display: grid; place-content: center; background: #2c3550; color: #dbe6fa;
  font-size: 0.72rem; font-weight: 650; touch-action: manipulation; transition: background 0.12s;
}
.rates button:disabled { opacity: 1 }
.rates button:enabled:hover { outline: 1px solid #9fd8ff80 }
.rates button[aria-pressed=false] { background: #1b2031; color: #6a7590; text-decoration: line-through }
.rates.settled button[aria-pressed=true] { background: #bfe9ff; color: #0b1424 }

.cited .letter { color: var(--lamp) }
.cited .shaft { border-radius: 6px; box-shadow: 0 0 0 1px #ffc46b90 }
.tip.hinted span { background: var(--lamp); border-color: var(--lamp); color: #0b1424; box-shadow: 0 0 16px 3px #ffc46baa }
.rates.hinted { border-radius: 6px; outline: 2px solid var(--lamp); outline-offset: 1px }

/* On a phone, a tip's knob stands beside its spike, which it would hide. It's still the whole tip,
   across the column, that takes a press. */
@media (width < 900px), (height < 500px) {
  .tip span {
    --knob: min(21px, 46%);
    position: absolute; inset: 0 auto 0 min(100% - var(--knob), 58%); margin: auto 0;
    width: var(--knob); border-width: 1px; border-radius: 11px; letter-spacing: -0.08em;
  }
}
