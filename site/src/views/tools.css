.tools { display: grid; grid-template-columns: repeat(3, minmax(0, 1fr)); gap: 8px }
button { padding-inline: 0 }
.hint { grid-column: 1 / -1; background: #ffc46b1f; color: var(--lamp); border-color: #ffc46b60 }
.hint:enabled:hover { background: #ffc46b33 }
