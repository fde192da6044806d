dl { display: grid; grid-template-columns: 2.3rem 1fr; gap: 7px 8px; align-items: center; margin: auto 0 0; font-size: 0.8rem; line-height: 1.35 }
dt { position: relative; color: #e9f1fb; font-weight: 650; white-space: nowrap; text-align: center }
dd { margin: 0; color: #9aa7c2 }
.short { color: var(--lamp); font-size: 0.8em }
.open { color: #8b98b3; font-size: 0.8em }
.to-find { color: #9fe6ff; font-size: 0.8em }
.wrong { color: var(--bad) }
.rate { padding: 3px 6px; border-radius: 6px; background: #2c3550; font-size: 0.72rem }
