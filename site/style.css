@import "stet/look";
@import "./styles/layers.css";
@import "./styles/dock.css";

@palette { color: #6fd3f5; gray: cool }

:root {
  --font-heading: "Iowan Old Style", "Palatino Linotype", Palatino, Georgia, serif;
  --rock: #171b29;
  --lamp: #ffc46b;
  --good: #6fe3b0;
  --bad: #ff8a8a;
  --notebook: 330px;
}

html, body, main.dark { background: #10131e; color: #e9f1fb }

main {
  display: grid; min-height: 100dvh;
  grid-template: "masthead stage" auto "notebook stage" 1fr / var(--notebook) minmax(0, 1fr);
}

.stage {
  /* The cave stays put when the notebook beside it grows or scrolls, even in the middle of a drag.
     One that's too tall for the window scrolls by itself. */
  position: fixed; inset: 0 0 auto var(--notebook); height: 100svh; overflow-y: auto; scrollbar-width: thin;
  grid-area: stage; display: flex; flex-direction: column; justify-content: safe center; padding: 0 20px 16px;
  background: radial-gradient(closest-side, #2a3a6640, transparent), url(./rock.svg), var(--rock);
  box-shadow: inset 0 0 120px #080a12;
}

.frame { container-type: inline-size }

/* The look's grays are tinted to match the rock. */
main.dark { --background: #10131e; --card: #141827; --popover: #141827; --secondary: #222a40; --muted: #222a40; --accent: #2c3550; --border: #2c3550 }

/* Each winter has one color, for its layer of ice, its survey and its pillars. */
.winter-first { --winter: #e8f7ff }
.winter-second { --winter: #6fd3f5 }
.winter-third { --winter: #a59bff }

/* On a phone, the notebook is below the cave.

   This query is the test for a phone, and `(width >= 560px) and (height < 500px)` is the test for
   one on its side. A query can't use a variable, Stet's build doesn't expand @custom-media, and Stet
   code can't read a sheet. So each sheet that has rules for a phone repeats them, and
   views/scrolling.stet repeats the first. To change one, search site/ for "height < 500px". */
@media (width < 900px), (height < 500px) {
  :root { --notebook: 100% }
  main { grid-template: "masthead" auto "stage" auto "notebook" 1fr / minmax(0, 1fr) }
  .stage { position: static; height: auto; overflow: visible; padding: 0 4px 8px; box-shadow: none }
  .frame { margin: 0 -4px; padding: 0 4px; overflow-x: clip }
}

@media (prefers-reduced-motion: reduce) {
  *, ::before, ::after { transition: none !important; animation: none !important }
}
