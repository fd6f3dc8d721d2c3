.brushes { grid-area: brushes; display: grid; gap: 10px }
.brushes > div { display: grid; grid-template-columns: repeat(4, 1fr); gap: 4px }
.brushes > .hats { grid-template-columns: repeat(5, minmax(0, 1fr)) }

button {
  flex-direction: column;
  gap: 0;
  height: auto;
  min-height: 42px;
  padding: 0;
  border: 2px solid transparent;
  border-radius: 10px;
  background: var(--panel);
  color: var(--cream);
  font-size: 1.1rem;
  touch-action: manipulation;
}
button[aria-pressed="true"] { border-color: var(--gold); background: var(--chosen); color: var(--gold) }
small { padding-bottom: 3px; color: inherit; font-size: 0.7rem }
.sample { display: grid; place-items: center; width: 42px; height: 42px; margin-top: 3px; font-size: 1.5rem }
.hat { width: min(30px, 90%); font-size: 0.95rem }

@media (hover: hover) {
  button:hover { background: var(--edge) }
}

@variant compact {
  .brushes { grid-template: "kinds facings" minmax(46px, 1fr) "hats hats" minmax(38px, 0.8fr) / 7fr 5fr; align-self: stretch; gap: 3px 8px }
  .brushes > div { gap: 2px }
  .kinds { grid-area: kinds }
  .facings { grid-area: facings }
  .brushes > .hats { grid-area: hats; grid-template-columns: repeat(10, minmax(0, 1fr)) }
  button { min-height: 0; border-radius: 8px; font-size: min(1.1rem, 18px) }
  small { padding: 0; font-size: min(0.62rem, 4vw); line-height: 1.2 }
  .sample { width: 29px; height: 29px; margin: 0; font-size: 1.1rem }
}
