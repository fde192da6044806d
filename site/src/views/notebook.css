aside { grid-area: notebook; display: flex; flex-direction: column; gap: 16px; padding: 16px 0 20px; margin: 0 24px; border-top: 1px solid #262d44 }

.coach { display: grid; gap: 8px; align-content: start; padding: 14px 16px; border-radius: 12px; background: #1d2438; border: 1px solid #2c3550 }
.coach p, .coach h3 { margin: 0 }
.coach h3 { font-size: 1.2rem }
.coach.solved { border-color: #6fe3b080; background: linear-gradient(140deg, #123a42, #1d2450) }
.coach.solved h3 { color: var(--good) }
.outcome { display: flex; gap: 8px; justify-content: space-between; align-items: center }

.matched { display: grid; gap: 8px; margin: 0; font-size: 0.82rem }
.matched div { display: flex; flex-wrap: wrap; justify-content: space-between; gap: 3px }
.matched div::after {
  content: ""; width: 100%; height: 4px; border-radius: 2px;
  background: linear-gradient(var(--winter) 0 0) 0 / calc(100% * var(--share)) no-repeat #2c3550;
  transition: background-size 0.25s;
}
.matched dt { color: var(--winter) }
.matched dd { margin: 0; color: #9aa7c2; font-variant-numeric: tabular-nums }

.coach.hint { border-color: #ffc46b80; background: #2a2630 }

/* A low window has smaller words, so that the longest step fits above the dock. A touch screen's
   words and buttons start out larger. */
@media (width >= 900px) and (height >= 500px) and ((height < 640px) or ((pointer: coarse) and (height < 800px))) {
  .coach { margin-inline: -16px; padding: 8px 12px; font-size: 0.82rem; line-height: 1.3 }
}

@media (width < 900px), (height < 500px) {
  aside { width: min(100% - 24px, 520px); margin: 0 auto; padding-top: 10px; gap: 12px; border: 0 }
  .coach.solved { gap: 4px; margin: -10px -6px 0; padding: 6px 10px; font-size: 0.82rem; line-height: 1.3 }
  .outcome button { height: 36px; min-height: 0 }
}
