/* The browser would otherwise move the cave, to keep the notebook still as its words change. */
:global(html) { overflow-anchor: none }

/* Nothing shifts sideways when the page grows long enough for a scroll bar. A dialog locks the page. */
:global(html:not(:has(dialog))) { overflow-y: scroll }

/* What's scrolled to stops clear of the dock, of an open hint's words and of the totals' headings. */
:global(html) { scroll-padding-bottom: var(--dock) }
:global(.cave) { scroll-margin: var(--rim) }
:global(.coach) { scroll-margin: 4px }
:global(.spot:is(.used, .argued)) { scroll-margin: 8px 0 var(--hint-room, 0) }
:global(.row-lines .hinted) { scroll-margin: calc(var(--heading) + 2px) 0 var(--hint-room, 0) }

@media (width < 900px), (height < 500px) {
  /* The page has to be long enough to scroll the lowest row clear of the longest hint. */
  :global(aside:has(.coach.hint)) { min-height: var(--hint-room) }

  /* This is StillBox's prop. */
  .still::after { content: ""; position: absolute; top: 0; width: 1px; height: calc(100dvh - var(--pressed-top)); pointer-events: none }
}
