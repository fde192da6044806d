/* The layers of the page, from the back to the front. Every z-index is one of these.
   A press goes to the foremost thing that takes presses, and within a layer to the later one.
   The picture is behind them all, and the browser puts dialogs in front of them all. */
:root {
  /* The rows' lines, and each column's letter, tag and rates. A tag can be wider than its column, so
     it lies under the next column's cells. */
  --layer-labels: 1;

  /* What a press in the cave lands on: a pen's cells, then the shafts with their tips, which let a
     pen through. The totals' headings are here too, so that the rows scroll under them. */
  --layer-controls: 2;

  /* The notice about striped growth, which takes no presses. */
  --layer-guess: 3;

  /* The dock's backing, which takes the presses that miss its buttons. */
  --layer-dock-backing: 4;

  /* All that's docked. */
  --layer-dock: 5;

  /* The patch that takes the second half of a double press (views/cover.stet). */
  --layer-cover: 6;
}
