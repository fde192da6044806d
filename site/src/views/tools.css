/* A button's place depends only on the window, so a pointer that rests on Hint stays on it. */
.tools {
  position: fixed; z-index: var(--layer-dock); inset: auto auto 12px 24px; width: calc(var(--notebook) - 48px);
  display: grid; grid-template-columns: repeat(3, minmax(0, 1fr)); gap: 8px;
}
button { padding-inline: 0 }
.hint { grid-column: 1 / -1; background: #ffc46b1f; color: var(--lamp); border-color: #ffc46b60 }
.hint:enabled:hover { background: #ffc46b33 }

@media (width < 900px), (height < 500px) {
  .tools {
    inset: auto 12px 0; width: auto; height: var(--bar); max-width: 520px; margin: 0 auto;
    grid-template-columns: minmax(0, 1.9fr) repeat(3, minmax(0, 1fr)); gap: 6px; align-items: center;
  }
  .hint { grid-column: auto; padding-inline: 4px; white-space: normal; line-height: 1 }
  button { gap: 4px; font-size: 0.82rem }
}

@media (width >= 560px) and (height < 500px) {
  .tools { inset: auto 8px 0 auto; width: var(--tools) }
  button { height: 36px; min-height: 0 }
}

/* Where that row is short, a button's word goes under its icon. */
@media (560px <= width < 740px) and (height < 500px) {
  .tools { gap: 3px }
  button { flex-direction: column; gap: 0; padding: 0; font-size: 0.62rem; line-height: 1.2 }
}
