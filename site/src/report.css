.news, .result { margin: 0; padding: 12px 14px; border-radius: var(--radius); background: var(--panel) }
.news { grid-column: 1 / -1; align-content: center; min-height: 5.6rem; line-height: 1.4 }
.news.sr-only { min-height: 0; padding: 0 }

.result { display: grid; gap: 10px; padding: 16px; border: 1px solid var(--edge) }
.result h2 { margin: 0; font: 700 1.7rem/1.1 var(--font-heading) }
.result p { margin: 0; color: var(--dim) }
.won { border-color: var(--gold); box-shadow: 0 0 36px #ffc93c33 }
.won h2 { color: var(--gold) }

@media (width < 900px), (width < 1000px) and (height < 500px) and (orientation: landscape) {
  .news { min-height: 3.4rem; padding: 4px 12px }
  .result h2 { font-size: 1.3rem }
}

@media (width < 1000px) and (height < 500px) and (orientation: landscape) {
  .news { flex: none; min-height: 3.6rem; padding: 2px 10px; font-size: 0.8rem; line-height: 1.3 }
  .result { flex: 1; gap: 4px; align-content: space-evenly; padding: 4px 10px }
  .result h2 { font-size: 1.2rem }
  .result p { font-size: 0.8rem; line-height: 1.3 }
}
