@import "stet/look";

@palette { color: #6fd3f5; gray: cool }

:root {
  --font-heading: "Iowan Old Style", "Palatino Linotype", Palatino, Georgia, serif;
  --rock: #171b29;
  --lamp: #ffc46b;
  --good: #6fe3b0;
  --bad: #ff8a8a;
}

html, body, main.dark { background: var(--rock); color: #e9f1fb }
main { min-height: 100dvh }

/* Each winter has one color, for its layer of ice, its survey and its pillars. */
.winter-first { --winter: #e8f7ff }
.winter-second { --winter: #6fd3f5 }
.winter-third { --winter: #a59bff }

@media (prefers-reduced-motion: reduce) {
  *, ::before, ::after { transition: none !important; animation: none !important }
}
