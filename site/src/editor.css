.editor {
  display: grid;
  grid-template:
    "title stage brushes" auto
    "verdict stage brushes" auto
    "actions stage brushes" auto
    "sizes stage keys" auto
    "remark stage keys" minmax(0, 1fr) / 250px minmax(0, 1fr) clamp(202px, 19.5vw, 250px);
  align-items: start;
  gap: 12px 24px;
  width: min(100%, 1480px);
  margin: 0 auto;
  padding: 16px 24px;
}

h2 { grid-area: title; margin: 0; font: 700 2.1rem/1 var(--font-heading); outline: none }
p { margin: 0 }
.stage { grid-area: stage; align-self: stretch; min-height: 0 }

.verdict {
  grid-area: verdict;
  align-content: center;
  min-height: 5.6rem;
  padding: 8px 14px;
  border: 1px solid var(--rose);
  border-radius: var(--radius);
  background: var(--panel);
  font-weight: 600;
  line-height: 1.4;
}
.winnable { border-color: var(--gold); color: var(--gold); font-size: 1.15em }

.actions { grid-area: actions; display: grid; grid-template-columns: 1fr 1fr; gap: 6px }
.actions :global(button), .size button { height: 42px; min-height: 0; padding: 0; touch-action: manipulation }

.sizes { grid-area: sizes; display: grid; gap: 6px }
.size { display: grid; grid-template-columns: 58px 1fr 58px; align-items: center; text-align: center; white-space: nowrap }
.size button { border: 1px solid var(--edge); background: #2a2d61; color: var(--cream) }

.remark { grid-area: remark; color: var(--dim); line-height: 1.3; text-align: center }
.key-note { grid-area: keys; color: var(--dim); font-size: 0.8rem; text-align: center }
.refused { color: var(--rose); font-weight: 600 }

@media (hover: hover) {
  .size button:hover { background: var(--edge) }
}
