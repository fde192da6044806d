header { grid-area: masthead; display: grid; gap: 16px; padding: 22px 24px 16px }

h1 { margin: 0; font-size: 1.9rem; line-height: 1.05; font-weight: 600; color: #e8f7ff }
h1 span { display: block; color: #6fd3f5; font-size: 0.72em; font-style: italic; font-weight: 400 }

hgroup { display: grid; gap: 2px }
small { color: var(--lamp); font-size: 0.7rem; font-weight: 600; letter-spacing: 0.09em; text-transform: uppercase }
h2 { margin: 0; font-size: 1.35rem }
p { margin: 0; color: #9aa7c2; font-size: 0.88rem }

nav { display: grid; grid-auto-flow: column; grid-auto-columns: 1fr; gap: 8px }
nav button { padding-inline: 0 }
