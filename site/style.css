@import "stet/look";

/* Tailwind is here only to name the layouts, so it brings no classes, and its theme is emptied. */
@import "tailwindcss/theme";
@theme { --*: initial }

/* The page has three columns, unless it's in one of these layouts. A style sheet writes
   `@variant sideways { … }`, and the build turns that into plain media queries. A window can be in
   several at once, so a sheet goes from compact to sideways to short-sideways, and the last wins. */

/* Too narrow for three columns, as an upright phone is, so it has one. */
@custom-variant narrow (@media (width < 900px));

/* A phone held sideways, with the square on the left and its controls on the right. */
@custom-variant sideways (@media (width < 1000px) and (height < 500px) and (orientation: landscape));

/* A phone held either way, for what those two layouts share. */
@custom-variant compact {
  @variant narrow { @slot; }
  @variant sideways { @slot; }
}

/* A sideways phone that has little height left under its bars, so the gaps and buttons shrink. */
@custom-variant short-sideways {
  @variant sideways {
    @media (height < 330px) { @slot; }
  }
}

@palette { color: #ffc93c; gray: cool }

:root {
  --radius: 12px;
  --font-size: 0.9375rem;
  --font-heading: "Iowan Old Style", "Palatino Linotype", Palatino, Georgia, serif;
  --page-width: min(100%, 1480px);
  /* The game and the editor share these. The last has to hold a count with four hats. */
  --wide-columns: clamp(250px, 15.625rem, 28vw) minmax(0, 1fr) clamp(174.8px + 1.7rem, 19.5vw, 250px);
  --night: #12132f;
  --panel: #1d1f47;
  --raised: #2a2d61;
  --chosen: #3a3356;
  --edge: #3a3d78;
  --cream: #fff6e0;
  --dim: #b0b2dc;
  --gold: #ffc93c;
  --hint: #6dffb8;
  --rose: #ff7d9c;
}

body { margin: 0; background: var(--night); color: var(--cream) }

/* The frame of the game and of the editor. app.css and editor.css each lay out their own areas. */
main { display: grid; gap: 12px 24px; width: var(--page-width); margin: 0 auto; padding: 16px 24px }
.stage { grid-area: stage; contain: size }
.key-note { grid-area: keys; margin: 0; color: var(--dim); font-size: 0.8rem; text-align: center }

@variant compact {
  main { max-width: 640px }
  .key-note { display: none }
}

@variant sideways {
  main { max-width: none }
}

/* A hat by itself, as in the countdown and on the brushes. people.stet draws those that are worn. */
:where(span).hat {
  background: var(--hat);
  color: var(--night);
  font-weight: 800;
  line-height: 24px;
  text-align: center;
  clip-path: polygon(8% 0, 92% 0, 85% 85%, 100% 85%, 100% 100%, 0 100%, 0 85%, 15% 85%);
}

/* A hat has the same color wherever it's shown. */
.hat-1 { --hat: #cfd6e4 }
.hat-2 { --hat: #ffc93c }
.hat-3 { --hat: #4fd4ff }
.hat-4 { --hat: #ff9350 }
.hat-5 { --hat: #5fe39a }
.hat-6 { --hat: #c996ff }
.hat-7 { --hat: #ff6f6f }
.hat-8 { --hat: #ffa3e5 }
.hat-9 { --hat: #8fa6ff }
.hat-10 { --hat: #cdf05a }

dialog {
  --border: var(--edge);
  --muted-foreground: var(--dim);
  border: 1px solid var(--edge);
  background: var(--panel);
  color: var(--cream);
}
dialog header { display: flex; flex-wrap: nowrap; align-items: start; justify-content: space-between }
dialog h2 { margin: 0; font: 700 1.7rem/1.2 var(--font-heading) }
