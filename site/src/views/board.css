.board {
  --rim: 9px;
  --survey-width: 54px;
  position: relative; display: flex; box-sizing: content-box;
  height: clamp(var(--rows) * 25px, 100dvh - 232px, var(--rows) * 52px);
  width: min(100% - 44px, var(--columns) * 116px + 3 * var(--survey-width) + 28px);
  margin: 80px auto 62px; padding-left: 44px;
}
.cave { position: relative; flex: 1; margin-right: 28px }

.row-lines { position: absolute; inset: 0; z-index: 1; display: grid; grid-template-rows: repeat(var(--rows), minmax(0, 1fr)); pointer-events: none }
.row-lines div { display: flex; align-items: center; padding-left: 4px; color: #7f8aa6; font-size: 0.72rem; border-bottom: 1px solid #ffffff09 }
.row-lines .pointed { background: #ffffff0d; color: #fff; border-radius: 6px }
.solved .row-lines div { border-color: transparent }
.row-lines .hinted { background: #ffc46b1c; color: var(--lamp); border-radius: 6px; box-shadow: 0 0 0 1.5px var(--lamp) }
