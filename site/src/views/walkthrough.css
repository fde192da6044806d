.argument { display: grid; gap: 8px }
p { margin: 0 }
.conclusion { color: var(--lamp); font-weight: 600 }

.walk { display: flex; gap: 10px; justify-content: space-between; align-items: center; font-size: 0.85rem; font-variant-numeric: tabular-nums; white-space: nowrap }
.walk button { gap: 2px; height: 32px; min-height: 0; padding-inline: 8px; font-size: inherit }

/* A phone's hint grows upward, so its buttons go at the bottom, where they stay under the finger. */
@media (width < 900px), (height < 500px) {
  .argument { gap: 3px 12px }
  .walk { order: 1 }
}

@media (width >= 560px) and (height < 500px) {
  .argument { grid-template-columns: 1fr auto }
  .walk { grid-area: 1 / 2 / 3; align-self: end; display: grid; grid-template-columns: auto auto; gap: 2px 6px }
  .walk span { grid-area: 1 / 1 / 2 / 3; text-align: center }
}
