@import "stet/look";

@palette { color: #6fd3f5; gray: cool }

:root {
  --font-heading: "Iowan Old Style", "Palatino Linotype", Palatino, Georgia, serif;
  --rock: #171b29;
  --lamp: #ffc46b;
  --good: #6fe3b0;
  --bad: #ff8a8a;
}

html, body, main.dark { background: #10131e; color: #e9f1fb }

main {
  display: grid; min-height: 100dvh;
  grid-template: "masthead stage" auto "notebook stage" 1fr / 330px minmax(0, 1fr);
}

.stage {
  container-type: inline-size;
  /* The cave stays put when the notebook beside it grows, even in the middle of a drag. */
  position: sticky; top: 0; align-self: start; min-height: 100svh;
  grid-area: stage; display: flex; flex-direction: column; justify-content: center; padding: 0 20px 16px;
  background: radial-gradient(closest-side, #2a3a6640, transparent), url(./rock.svg), var(--rock);
  box-shadow: inset 0 0 120px #080a12;
}

/* The look's grays are tinted to match the rock. */
main.dark { --background: #10131e; --card: #141827; --popover: #141827; --secondary: #222a40; --muted: #222a40; --accent: #2c3550; --border: #2c3550 }

/* Each winter has one color, for its layer of ice, its survey and its pillars. */
.winter-first { --winter: #e8f7ff }
.winter-second { --winter: #6fd3f5 }
.winter-third { --winter: #a59bff }

@media (width < 900px) {
  main { grid-template: "masthead" auto "stage" auto "notebook" 1fr / minmax(0, 1fr) }
  .stage { position: static; min-height: 0; padding: 0 4px 8px; box-shadow: none; overflow-x: clip }
}

@media (prefers-reduced-motion: reduce) {
  *, ::before, ::after { transition: none !important; animation: none !important }
}
