/* The clock doesn't grow with the browser's font, so nor do the margins around it. */
.tour { width: min(94vw, 540px, max(100dvh - 280px, min(72dvh, 450px), 340px)); max-width: calc(100% - 38px); padding: 24px }
.clock { position: relative; margin-inline: clamp(-22px, 50% - 145px, 0px); aspect-ratio: 1; container-type: inline-size }
.clock > svg { display: block; width: 100%; height: auto }
.ticks { fill: var(--night); stroke: var(--dim); stroke-width: 1.4; stroke-dasharray: 0.12 0.88 }
.hand { stroke: var(--dim); stroke-width: 0.9; stroke-linecap: round }
.short { stroke: var(--gold); stroke-width: 1.8 }
.pin { fill: var(--gold) }

.hour {
  position: absolute;
  display: grid;
  justify-items: center;
  gap: 2px;
  width: auto;
  height: auto;
  padding: 2px 0;
  translate: -50% -50%;
  font-size: clamp(min(10px, 3.4cqw), 2.9cqw, 14px);
  white-space: nowrap;
}
.hour b {
  display: grid;
  place-items: center;
  width: 10.5cqw;
  aspect-ratio: 1;
  border: 2px solid var(--edge);
  border-radius: 50%;
  background: var(--night);
  font-size: 4.4cqw;
}
.hour:hover b { border-color: var(--cream) }
.solved b { border-color: var(--gold); background: var(--gold); color: var(--night) }

.parties { display: flex; flex-wrap: wrap; align-items: center; gap: 6px; padding-top: 14px; border-top: 1px solid var(--edge) }
.parties + .parties { margin-top: 14px }
.parties p { display: grid; flex: 1 0 160px; margin: 0 }
.parties button { flex: 1; background: var(--edge) }
.parties button:hover { background: var(--gold); color: var(--night) }

@media (width < 520px) {
  .parties p { flex-basis: 100% }
  .parties + .parties p { flex-basis: 50% }
}
