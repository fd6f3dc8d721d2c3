.help { width: min(94vw, 980px); max-width: none }
p { margin: 0; line-height: 1.5 }
.examples { display: grid; grid-template-columns: repeat(4, 1fr); gap: 16px }
figure { margin: 0 }
figcaption { display: grid; gap: 2px; margin-top: 8px; color: var(--dim); font-size: 0.9rem; line-height: 1.4 }
figcaption b { color: var(--gold) }
.keys { padding-top: 14px; border-top: 1px solid var(--edge) }

@media (width < 900px) {
  .examples { grid-template-columns: 1fr 1fr }
}
