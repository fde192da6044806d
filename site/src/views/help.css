.help { width: min(640px, 100vw - 20px); max-width: none }
h2 { margin: 0 }
p, .steps, details { margin: 10px 0 0 }
.steps { display: grid; gap: 6px; padding-left: 1.3em }
b { color: #6fd3f5 }
summary { cursor: pointer }

.example { display: flex; justify-content: space-evenly; gap: 16px; margin-top: 12px; padding: 22px 12px 8px; border-radius: 12px; background: var(--rock) }
figure { flex: 0 1 120px; display: grid; grid-template: 176px auto / 1fr auto; gap: 12px; margin: 0; color: var(--winter) }
.small-cave { --rim: 4px; position: relative }
.totals { display: grid; align-items: center; font-size: 0.85rem; font-weight: 650; line-height: 1 }
figcaption { grid-column: 1 / -1; margin: 0; color: inherit; text-align: center }
