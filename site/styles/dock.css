/* The dock, at the foot of the window. It has the tools, and on a phone the pens, the slider and an
   open hint too. Those stay where they are in the markup, for the order of Tab, and this sheet
   places them. A place depends only on the window, so a pointer that rests on Hint stays on it.

   The views' own sheets come after this one, so its rules begin with `main` to outweigh theirs. */

:root { --dock: calc(2 * var(--control-height) + 32px) }

/* The page scrolls under this backing, and ends above it. */
main::after {
  content: ""; position: fixed; z-index: var(--layer-dock-backing); inset: auto 0 0;
  width: var(--notebook); height: var(--dock); background: #10131e; box-shadow: 0 -1px #2c3550;
}
main > aside { margin-bottom: var(--dock) }

main .tools { position: fixed; z-index: var(--layer-dock); inset: auto auto 12px 24px; width: calc(var(--notebook) - 48px) }

/* A notice goes over the foot of the notebook, clear of the slider and the tools. */
main .toasts { --toasts-inset: auto auto calc(var(--dock) + 12px) 12px }

/* A phone has the tools in a bar, with the pens and the slider above it. */
@media (width < 900px), (height < 500px) {
  :root { --dock: 100px; --bar: 48px; --pens: 132px }

  main .tools {
    inset: auto 12px 0; width: auto; height: var(--bar); max-width: 520px; margin: 0 auto;
    grid-template-columns: minmax(0, 1.9fr) repeat(3, minmax(0, 1fr)); gap: 6px; align-items: center;
  }
  main .tools .hint { grid-column: auto; padding-inline: 4px; white-space: normal; line-height: 1 }
  main .tools button { gap: 4px; font-size: 0.82rem }

  /* A solved cave has its Play button where the pens were. */
  main .pens {
    position: fixed; z-index: var(--layer-dock); inset: auto auto calc(var(--bar) + 3px) max(12px, 50% - 260px);
    width: var(--pens); height: 42px; gap: 3px;
  }
  main .pens:disabled { display: none }
  main .pens button {
    display: grid; grid-template-rows: 17px auto; place-items: center; place-content: center; gap: 0;
    height: 100%; min-height: 0; padding: 0; font-size: 0.62rem; line-height: 1.2;
  }

  main .timeline { position: fixed; z-index: var(--layer-dock); inset: auto 0 var(--bar) }
  main .timeline.beside-pens { inset-inline: calc(var(--pens) + 32px) 24px; width: auto; max-width: 356px }
  main .beside-pens .stops { margin-inline: -16px }
  main .beside-pens .stops span { width: 56px; white-space: nowrap }
  main .timeline button { top: 3px; width: 36px; height: 36px; min-width: 0; min-height: 0; padding: 0 }
  main .timeline .guess { bottom: calc(100% + 6px) }

  /* An open hint stands on the dock, and a notice on whichever is higher. */
  main .coach.hint {
    position: fixed; z-index: var(--layer-dock); inset: auto 6px calc(var(--dock) + 4px); gap: 2px; padding: 6px 10px;
    font-size: 0.82rem; line-height: 1.3;
  }
  main .toasts { --toasts-inset: auto 8px var(--dock) auto }
  main:has(.coach.hint) .toasts { --toasts-inset: auto 8px calc(var(--dock) + var(--hint-room)) auto }
}

/* On its side, a phone has them all in one row. */
@media (width >= 560px) and (height < 500px) {
  :root { --dock: 42px; --bar: 42px; --tools: clamp(230px, 100vw - 400px, 340px) }

  main .tools { inset: auto 8px 0 auto; width: var(--tools) }
  main .tools button { height: 36px; min-height: 0 }

  main .pens { inset: auto auto 3px 8px; height: 36px }

  main .timeline { inset: auto calc(var(--tools) + 40px) 0 52px; width: auto; height: var(--bar) }
  main .timeline.beside-pens { right: calc(var(--tools) + 32px) }
  main .stops { margin-top: -3px }
  main .stops span { padding: 0; font-size: 0.72rem; line-height: 1.3 }
}

/* Where that row is short, a tool's word goes under its icon. */
@media (560px <= width < 740px) and (height < 500px) {
  main .tools { gap: 3px }
  main .tools button { flex-direction: column; gap: 0; padding: 0; font-size: 0.62rem; line-height: 1.2 }
}
