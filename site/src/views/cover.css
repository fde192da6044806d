/* It's wide enough for a finger that lands a little off. */
.cover { position: fixed; z-index: var(--layer-cover); width: 120px; height: 120px; translate: -50% -50% }
