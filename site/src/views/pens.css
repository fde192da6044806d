.pens { --sign: 12px; display: grid; grid-template-columns: repeat(3, minmax(0, 1fr)); gap: 8px; min-width: 0; margin: 0; padding: 0; border: 0 }
button { padding-inline: 0; color: #9aa7c2 }
button[aria-pressed=true] { background: #1f3a55; border-color: #6fd3f5; box-shadow: inset 0 -3px #6fd3f5; color: #fff }
