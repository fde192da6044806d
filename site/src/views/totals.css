/* The heading stands above the first row, and stays in view as the rows scroll under it. */
.survey { position: relative; width: var(--survey-width); margin-top: calc(-1 * var(--heading)); border-radius: 8px }
.survey.current { background: color-mix(in srgb, var(--winter) 13%, transparent) }

button {
  position: sticky; top: 0; z-index: var(--layer-controls); display: grid; gap: 0; justify-items: center;
  width: 100%; height: var(--heading); padding: 6px 0 4px; border-radius: 8px 8px 0 0; background: var(--rock);
  color: var(--winter); font: 600 1.25rem/1.1 var(--font-heading);
  border-bottom: 2px solid var(--winter);
}
button small { color: inherit; font: 500 0.62rem var(--font-sans); letter-spacing: 0.04em }
.current button { background: var(--winter); color: #0b1424 }

ol { display: grid; grid-template-rows: repeat(var(--rows), minmax(0, 1fr)); height: calc(100% - var(--heading)); margin: 0; padding: 0; list-style: none }
li { display: grid; grid-template-columns: 1fr 1fr; gap: 0.3em; align-items: center; margin: 0; line-height: 1; font-variant-numeric: tabular-nums }
b { justify-self: end; font-size: 1.1em; font-weight: 650 }
.mark { font-size: 0.74em; font-weight: 600 }

[data-verdict=matched] { color: #8b98b3 }
[data-verdict=matched] .mark { color: var(--good) }
[data-verdict=open] .mark { color: #8b98b3 }
[data-verdict=short] .mark { color: var(--lamp) }
[data-verdict=over], [data-verdict=cramped] { color: var(--bad) }

/* Ice that's still to find has an empty diamond. */
[data-verdict=to-find] .mark { display: flex; gap: 0.25em; align-items: center; padding-left: 1px; color: #9fe6ff }
[data-verdict=to-find] .mark::before { content: ""; flex: none; width: 0.55em; height: 0.55em; border: 1px solid; rotate: 45deg }

@container (width < 600px) {
  button small { font-size: 0.56rem; letter-spacing: 0 }
  li { grid-template-columns: 2fr 3fr; gap: 2px }
}
