.column {
  position: absolute; z-index: 2; user-select: none; -webkit-user-select: none;
  left: calc(100% * var(--at) / var(--columns)); width: calc(100% / var(--columns));
  top: calc(100% * var(--top) / var(--rows)); height: calc(100% * var(--height) / var(--rows));
}

.above { position: absolute; inset: auto 0 calc(100% + 15px); display: grid; gap: 3px; justify-items: center }
.letter { color: #b9c6e0; font: 600 1rem/1.2 var(--font-heading) }

/* A finger on the open air may still scroll the page, but one on a tip always drags it. */
.shaft { position: absolute; inset: 0; touch-action: manipulation }
.shaft.movable { cursor: pointer }

.tip {
  position: absolute; left: 0; width: 100%; height: calc(140% / var(--height));
  top: calc(100% * var(--depth) / var(--height)); translate: 0 -50%;
  display: grid; place-content: center; outline: none;
  cursor: ns-resize; touch-action: none; transition: top 0.18s ease-out;
}
.tip span {
  display: grid; place-content: center; width: 21px; height: 21px; border-radius: 50%;
  background: #0b1424; border: 2px solid var(--winter); color: var(--winter);
  font-size: 0.72rem; font-weight: 700; line-height: 1; transition: scale 0.12s;
}
.tip span.unsure { border-style: dotted }
.tip:hover span { scale: 1.2 }
.tip:focus-visible span { scale: 1.2; outline: 2px solid var(--lamp); outline-offset: 2px }
