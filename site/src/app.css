/* Whatever holds text can grow with it. The sky and the square take the room that they're given. */
.night {
  --sky: clamp(150px, 24vh, 250px);
  display: grid;
  grid-template: minmax(var(--sky), auto) 1fr / minmax(0, 1fr);
  min-height: max(100dvh, 680px);
  background: radial-gradient(70% 55% at 50% 28%, #2a2158, var(--night));
  color: var(--cream);
}

header {
  grid-area: 1 / 1;
  display: flex;
  align-items: start;
  justify-content: space-between;
  width: var(--page-width);
  margin: 0 auto;
  padding: 18px 24px;
}
h1 { margin: 0; color: var(--gold); font-size: clamp(1.15rem, 2.7vw, 2.4rem); font-style: italic }
.goal { max-width: calc(50vw - 100px); margin: 2px 0 0; color: var(--cream); font-size: 1rem }
nav { display: flex; gap: 2px }
nav button { color: var(--cream) }

/* This lies over the skyline, so that the board and the pad don't move when it goes. */
.detour {
  grid-area: 1 / 1;
  place-self: end center;
  margin: 0 8px -6px;
  padding: 3px 12px;
  border-radius: 8px;
  background: var(--cream);
  color: var(--night);
  font-weight: 600;
  line-height: 1.25;
  text-align: center;
}

main {
  grid-template:
    "brief stage counts" auto
    "desk stage counts" 1fr
    "desk stage actions" auto / var(--wide-columns);
}

.brief { grid-area: brief; display: grid; gap: 6px; align-content: start }
.brief :is(h2, p) { margin: 0 }
.brief h2 { font: 700 2.1rem/1 var(--font-heading) }
.place { color: var(--dim); font-size: 0.75rem; font-weight: 600; letter-spacing: 0.1em; text-transform: uppercase }
.ways { color: var(--gold); font-size: 0.9rem; letter-spacing: 0; text-transform: none }
.advice { color: var(--dim); line-height: 1.4 }
.goal b { color: var(--rose) }
/* In each layout, the pad's place keeps the pad's least size while an ending is there. */
.desk {
  grid-area: desk;
  display: grid;
  grid-template: "news" "pad" minmax(160px, auto) "tools" "keys" / minmax(0, 1fr);
  gap: 12px;
  align-content: start;
}

@variant compact {
  .night { --sky: 140px; min-height: 100dvh }
  .editing { --sky: 116px }
  main {
    grid-template: "brief" "counts" "stage" "desk" "actions" 1fr / minmax(0, 1fr);
    gap: 10px;
    padding: 8px 8px 24px;
  }
  header { padding: 4px 4px 0 12px }
  h1 { font-size: min(max(1.15rem, 2.7vw), 5.75vw); line-height: 34px; white-space: nowrap }
  .goal { max-width: calc(50vw - 60px); font-size: 0.8rem; line-height: 1.3 }
  .detour { font-size: 0.8rem }
  nav { gap: 0 }
  nav button { width: 36px; padding: 0 }
  nav span { display: none }
  .brief { grid-template-columns: auto 1fr; align-items: baseline; gap: 4px 10px; padding: 0 4px }
  .brief h2 { order: -1; font-size: 1.4rem }
  .place { font-size: 0.65rem }
  .advice { grid-column: 1 / -1 }
  .stage { contain: none }
  /* A narrow private party gets no more height than a city, so the pad stays within reach. */
  .stage :global(svg) { height: auto; max-height: min(90dvh, 80vw, 500px) }
  .desk { grid-template: "news news" "pad tools" minmax(160px, auto) / minmax(184px, 3fr) minmax(0, 2fr); gap: 10px }
}

/* On a phone held sideways, the sky and main's first two rows fill the screen. */
@variant sideways {
  .night { --sky: 56px }
  header { padding-top: 8px }
  h1 { font-size: 1.1rem; line-height: 22px }
  .goal { max-width: calc(50vw - 44px); font-size: 0.75rem }
  .detour {
    place-self: center end;
    width: min(50vw - 150px, 200px);
    margin: 0 116px 0 0;
    padding: 3px 6px;
    font-size: 0.75rem;
  }
  main {
    --gap: 6px;
    grid-template:
      "stage title" 2rem
      "stage desk" minmax(calc(100svh - var(--sky) - 2rem - 3 * var(--gap)), auto)
      "counts counts" auto
      "advice advice" auto
      "actions actions" 1fr / minmax(0, 1fr) clamp(min(15.625rem, 55vw), 40vw, 21.25rem);
    gap: var(--gap) 10px;
    padding: var(--gap) 8px 16px;
  }
  .brief { display: contents }
  .brief h2 { grid-area: title; align-self: start; font-size: 1.1rem }
  .place { grid-area: title; align-self: end; line-height: 1.2 }
  .advice { grid-area: advice }
  .stage { contain: size }
  .stage :global(svg) { height: 100%; max-height: none }
  .desk { grid-template: "news" max-content "pad" minmax(6.125rem, 1fr) "tools" / minmax(0, 1fr); gap: 4px }
}

@variant short-sideways {
  main { --gap: 2px }
}
