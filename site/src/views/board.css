.board {
  --rim: 9px;
  --heading: 45px;
  --survey-width: 54px;
  --numbers-width: 44px;
  --gutter: 28px;
  --chip-gap: 19px;
  --room-above: 80px;
  --room-below: 62px;
  --other-height: 90px;
  --least-row: 25px;
  position: relative; display: flex; box-sizing: content-box;
  height: clamp(
    var(--rows) * var(--least-row),
    100svh - var(--room-above) - var(--room-below) - var(--other-height),
    var(--rows) * 60px
  );
  width: min(100% - var(--numbers-width), var(--columns) * 116px + 3 * var(--survey-width) + var(--gutter));
  margin: var(--room-above) auto var(--room-below); padding-left: var(--numbers-width);
}
.cave { position: relative; flex: 1; margin-right: var(--gutter) }

.row-lines { position: absolute; inset: 0; z-index: var(--layer-labels); display: grid; grid-template-rows: repeat(var(--rows), minmax(0, 1fr)); pointer-events: none }
.row-lines div { display: flex; align-items: center; padding-left: 4px; color: #7f8aa6; font-size: 0.72rem; border-bottom: 1px solid #ffffff09 }
.row-lines .pointed { background: #ffffff0d; color: #fff; border-radius: 6px }
.solved .row-lines div { border-color: transparent }
.row-lines .hinted { background: #ffc46b1c; color: var(--lamp); border-radius: 6px; box-shadow: 0 0 0 1.5px var(--lamp) }

/* Where the columns are too narrow for three rates side by side, the rates are stacked. */
@container (width < 820px) {
  .board.crowded { --rate-flow: column; --rate-width: min(100% - 4px, 44px); --word-display: none; --room-above: 140px; --room-below: 106px }
}
@container (width < 600px) {
  .board, .board.crowded {
    --rate-flow: column; --rate-width: min(100% - 4px, 44px); --word-display: none;
    --rim: 5px; --survey-width: 33px; --numbers-width: 23px; --gutter: 8px; --chip-gap: 10px;
    --room-above: 130px; --room-below: 94px; --other-height: 210px; --least-row: 23px;
    font-size: 0.8rem;
  }
  .row-lines div { padding-left: 1px; font-size: 0.65rem }
}

@media (width < 900px), (height < 500px) {
  .board { --other-height: 210px }
}

/* A phone on its side has no height to spare, so its rates stay side by side where they can. */
@media (height < 500px) {
  @container (width >= 660px) {
    .board, .board.crowded {
      --rate-flow: row; --rate-width: min(100% - 8px, 108px); --word-display: none;
      --rim: 5px; --survey-width: 38px; --numbers-width: 23px; --gutter: 8px; --chip-gap: 6px;
      --room-above: 51px; --room-below: 36px;
    }
  }
}
