button { touch-action: manipulation }

.pad {
  grid-area: pad;
  display: grid;
  grid-template: ". up ." 50px "left stay right" 50px ". down ." 50px / 58px 58px 58px;
  gap: 5px;
  place-content: center;
}
.pad button {
  flex-direction: column;
  gap: 0;
  height: auto;
  min-height: 0;
  padding: 0;
  border: 1px solid var(--edge);
  background: var(--raised);
  color: var(--cream);
  font-size: min(1.2rem, 22px);
}
.pad small { color: inherit; font-size: 0.7rem }
.pad .hinted { border: 2px solid var(--hint); color: var(--hint) }
.pad .blocked { opacity: 0.35 }
[data-move="up"] { grid-area: up }
[data-move="left"] { grid-area: left }
[data-move="stay"] { grid-area: stay }
[data-move="right"] { grid-area: right }
[data-move="down"] { grid-area: down }

.tools { grid-area: tools; align-self: center; display: grid; grid-template-columns: repeat(4, 1fr); gap: 2px }
.tools button { flex-direction: column; gap: 4px; height: 3.5rem; padding: 0; font-size: 0.85rem }

@media (hover: hover) {
  .pad button:hover { background: var(--edge) }
}

@variant narrow {
  .tools { grid-template-columns: repeat(auto-fit, minmax(max(2.9rem, 40%), 1fr)) }
}

@variant sideways {
  .pad { grid-template-rows: repeat(3, minmax(0, 1fr)); gap: 4px; align-self: center; height: 100%; max-height: 158px; contain: size }
  .pad button { font-size: 1rem; line-height: 1 }
  .tools { grid-template-columns: repeat(4, 1fr) }
  .tools button { gap: 2px; height: 2.5rem; min-height: 0; font-size: 0.8rem; line-height: 1 }
}

@variant short-sideways {
  .tools button { height: 1.875rem }
}
