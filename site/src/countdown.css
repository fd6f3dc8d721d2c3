.countdown { grid-area: counts; display: grid; grid-template-rows: auto 1fr; gap: 8px }
h2 {
  margin: 0 12px;
  color: var(--dim);
  font: 600 0.75rem/1.5 var(--font-sans);
  letter-spacing: 0.1em;
  text-transform: uppercase;
}
ol { display: grid; grid-auto-rows: 1fr; gap: 4px; max-height: 32.5rem; margin: 0; padding: 0; list-style: none }
li { display: grid; margin: 0 }

button {
  display: flex;
  align-items: center;
  justify-content: start;
  gap: 10px;
  height: auto;
  min-height: 0;
  padding: 0 12px;
  border: 1px solid transparent;
  border-radius: 10px;
  background: var(--panel);
}
b { width: 1.7rem; font-size: 1.25rem; text-align: center }
.current { border-color: var(--gold); background: var(--chosen); color: var(--gold) }
.peeked { background: var(--edge) }
.past { background: none; color: var(--dim) }

.hats { display: flex; gap: 3px }
.hat { width: 32px }

@media (hover: hover) {
  button:hover { background: var(--edge) }
}

@variant compact {
  .countdown { display: block }
  h2, small { display: none }
  ol { grid-template-columns: repeat(10, minmax(0, 1fr)); gap: 2px }
  button { flex-direction: column; gap: 2px; height: 58px; padding: 2px 0; border-radius: 7px }
  b { width: auto; font-size: 1rem; line-height: 1.3 }
  .hats { flex-wrap: wrap; justify-content: center; gap: 1px; width: 100% }
  /* A count has room for two rows of hats, so two always have to fit across. */
  .hat { width: min(14px, 50% - 1px); border-radius: 3px; font-size: 11px; line-height: 13px; clip-path: none }
}
