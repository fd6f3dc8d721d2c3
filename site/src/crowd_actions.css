.crowd-actions { grid-area: actions; display: flex; flex-wrap: wrap; justify-content: center; align-content: start; gap: 0 2px }
.crowd-actions :global(.ghost) { padding: 0 8px; font-size: 0.85rem }
p { flex-basis: 100%; min-height: 1lh; margin: 0; color: var(--hint); font-size: 0.85rem; text-align: center }
