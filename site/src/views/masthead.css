header { grid-area: masthead; display: grid; gap: 16px; padding: 22px 24px 16px }

h1 { margin: 0; font-size: 1.9rem; line-height: 1.05; font-weight: 600; color: #e8f7ff }
h1 span { display: block; color: #6fd3f5; font-size: 0.72em; font-style: italic; font-weight: 400 }

hgroup { display: grid; gap: 2px }
small { color: var(--lamp); font-size: 0.7rem; font-weight: 600; letter-spacing: 0.09em; text-transform: uppercase }
h2 { margin: 0; font-size: 1.35rem }
p { margin: 0; color: #9aa7c2; font-size: 0.88rem }

/* On a phone, the notebook's advice is out of sight below the cave. */
.goal { display: none }

nav { display: grid; grid-auto-flow: column; grid-auto-columns: 1fr; gap: 8px }
nav button { padding-inline: 0 }

@media (width < 900px), (height < 500px) {
  header { grid-template-columns: 1fr auto; gap: 0 8px; align-items: center; padding: 8px 12px }
  h1 { font-size: 0.95rem }
  h1 span { display: inline; font-size: 1em }
  hgroup { display: flex; flex-wrap: wrap; gap: 0 8px; align-items: baseline; grid-row: 2 }
  h2 { font-size: 1.05rem }
  small { order: 1; font-size: 0.62rem }
  p, nav span { display: none }
  .goal { display: block; grid-column: 1 / -1; margin-top: 4px; font-size: 0.8rem }
  nav { grid-area: 1 / 2 / 3; gap: 6px }
  nav button { width: 40px }
}

@media (width >= 560px) and (height < 500px) {
  header { grid-template-columns: auto 1fr auto; gap: 0 16px; padding: 2px 12px }
  hgroup, nav { grid-area: auto }
  nav button { height: 32px; min-height: 0 }
  .goal { display: none }
}
