.pens { --sign: 12px; display: grid; grid-template-columns: repeat(3, minmax(0, 1fr)); gap: 8px; min-width: 0; margin: 0; padding: 0; border: 0 }
button { padding-inline: 0; color: #9aa7c2 }
button[aria-pressed=true] { background: #1f3a55; border-color: #6fd3f5; box-shadow: inset 0 -3px #6fd3f5; color: #fff }

/* On a phone, the pens are docked beside the slider. A solved cave has its Play button there. */
@media (width < 900px), (height < 500px) {
  .pens {
    position: fixed; z-index: var(--layer-dock); inset: auto auto calc(var(--bar) + 3px) max(12px, 50% - 260px);
    width: var(--pens); height: 42px; gap: 3px;
  }
  .pens:disabled { display: none }
  button { display: grid; grid-template-rows: 17px auto; place-items: center; place-content: center; gap: 0; height: 100%; min-height: 0; padding: 0; font-size: 0.62rem; line-height: 1.2 }
}

@media (width >= 560px) and (height < 500px) {
  .pens { inset: auto auto 3px 8px; height: 36px }
}
