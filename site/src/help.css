.help { width: min(94vw, 980px); max-width: none }
p { margin: 0; line-height: 1.5 }
.examples { display: grid; grid-template-columns: repeat(4, 1fr); gap: 16px; margin: 16px 0 }
figure { margin: 0 }
figcaption { display: grid; gap: 2px; margin-top: 8px; color: var(--dim); font-size: 0.9rem; line-height: 1.4 }
figcaption b { color: var(--gold) }
.keys {
  display: flex;
  flex-wrap: wrap;
  gap: 0 18px;
  margin: 16px 0 0;
  padding-top: 10px;
  border-top: 1px solid var(--edge);
}
.keys :global(div) { gap: 8px; border: 0 }

@variant narrow {
  .examples { grid-template-columns: 1fr 1fr }
}
