.atlas { --close-button-align: start; width: min(820px, 100vw - 20px); max-width: none }
h2, p { margin: 0 }
p { color: #9aa7c2 }
.row, .looking { margin-top: 10px }
h3 { margin: 18px 0 0 }

ol { display: grid; grid-template-columns: repeat(auto-fill, minmax(max(136px, 22%), 1fr)); gap: 10px; margin: 14px 0 18px; padding: 0; list-style: none }
li { margin: 0 }
a {
  position: relative; display: grid; gap: 14px; justify-items: center; padding: 16px 6px 8px;
  border: 1px solid #2c3550; border-radius: 12px; background: var(--rock);
  color: inherit; font-size: 0.85rem; text-decoration: none;
}
a:hover { border-color: #6fd3f5 }
a[aria-current] { border-color: var(--lamp) }

.thumbnail { --rim: 3px; position: relative; width: calc(var(--columns) * 11%); height: 88px }
.tick { position: absolute; top: 6px; right: 10px; color: var(--good); font-weight: 700 }
