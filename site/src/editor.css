/* style.css has the frame, and app.css sets --sky, the height of what's above it. */
.editor {
  grid-template:
    "title stage brushes" auto
    "verdict stage brushes" auto
    "actions stage brushes" auto
    "sizes stage keys" auto
    "remark stage keys" 1fr / var(--wide-columns);
  align-items: start;
}

h2 { grid-area: title; margin: 0; font: 700 2.1rem/1 var(--font-heading); outline: none }
p { margin: 0 }
.stage { align-self: stretch }

.verdict {
  grid-area: verdict;
  align-content: center;
  min-height: 5.6rem;
  padding: 8px 14px;
  border: 1px solid var(--rose);
  border-radius: var(--radius);
  background: var(--panel);
  font-weight: 600;
  line-height: 1.4;
}
.playable { border-color: var(--gold); color: var(--gold); font-size: 1.15em }

.actions { grid-area: actions; display: grid; grid-template-columns: 1fr 1fr; gap: 6px }
.actions > :global(button), .size button { height: 42px; min-height: 0; padding: 0; touch-action: manipulation }

.sizes { grid-area: sizes; display: grid; gap: 6px }
.size { display: grid; grid-template-columns: 58px 1fr 58px; align-items: center; text-align: center; white-space: nowrap }
.share, .size button { border: 1px solid var(--edge); background: var(--raised); color: var(--cream) }

.remark { grid-area: remark; color: var(--dim); line-height: 1.3; text-align: center }
.refused { color: var(--rose); font-weight: 600 }

@media (hover: hover) {
  .share:enabled:hover, .size button:hover { background: var(--edge) }
}

/* On a phone, the square takes whatever room the controls leave, so they keep still as it changes. */
@variant compact {
  .editor {
    grid-template: "verdict" minmax(2.75rem, auto) "stage" minmax(160px, 1fr) "remark" minmax(1.25rem, auto) "brushes" "sizes" "actions" / minmax(0, 1fr);
    gap: 6px 10px;
    min-height: max(100svh - var(--sky), 430px);
    padding: 6px 8px;
  }
  h2 { position: absolute; grid-area: auto; width: 1px; height: 1px; overflow: hidden; clip-path: inset(50%) }
  .verdict { align-self: stretch; min-height: 0; padding: 0 10px; font-size: 0.9rem; line-height: 1.2; text-align: center }
  .playable { font-size: 1.05rem }
  .remark { align-self: center; font-size: 0.8rem }
  .actions { display: flex; flex-wrap: wrap; gap: 4px }
  .actions > :global(button), .size button { flex: auto; gap: 4px; height: 38px; font-size: 0.85rem }
  .sizes { display: flex; flex-wrap: wrap; gap: 6px 12px }
  .size { flex: auto; grid-template-columns: 36px 1fr 36px; font-size: 0.85rem }
}

@variant sideways {
  .editor {
    grid-template:
      "stage verdict" minmax(2.375rem, 1fr)
      "stage brushes" minmax(87px, 1.7fr)
      "stage remark" minmax(1.25rem, auto)
      "stage sizes" auto
      "stage actions" auto / minmax(0, 1fr) clamp(min(18.75rem, 65vw), 48vw, 25rem);
    row-gap: 5px;
    min-height: max(100svh - var(--sky), 256px);
  }
}
