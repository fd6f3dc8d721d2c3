.news, .news-room, .result, .result-room { margin: 0; border-radius: var(--radius); background: var(--panel) }
.news-room, .result-room { visibility: hidden }
/* The words of report.stet's Room. */
[data-words]::before { content: attr(data-words) }

.news, .news-room { grid-area: news; align-content: center; min-height: 5.6rem; padding: 2px 14px; line-height: 1.4 }
.news.sr-only { min-height: 0; padding: 0 }

.result, .result-room { grid-area: pad; display: grid; gap: 10px; align-content: center; padding: 16px; border: 1px solid var(--edge) }
/* An ending has the status line's room too, unless a hint is there. */
.result.covers-news { grid-row-start: news; contain: size }
.headline { margin: 0; font: 700 1.7rem/1.1 var(--font-heading) }
:is(.result, .result-room) p { margin: 0; color: var(--dim) }
.primary, .button { height: auto; white-space: normal }
.won { border-color: var(--gold); box-shadow: 0 0 36px #ffc93c33 }
.won .headline { color: var(--gold) }
.new button { opacity: 0.6; pointer-events: none }

@variant compact {
  .news, .news-room { min-height: 3.4rem; padding: 4px 12px }
  .result, .result-room { gap: 8px; padding: 8px 12px }
  .headline { font-size: 1.3rem }
}

@variant sideways {
  .news, .news-room { min-height: 3.6rem; padding: 2px 10px; font-size: 0.8rem; line-height: 1.3 }
  .result, .result-room { gap: 4px; align-content: space-evenly; padding: 4px 10px }
  .headline { font-size: 1.2rem }
  :is(.result, .result-room) p { font-size: 0.8rem; line-height: 1.3 }
}

@variant short-sideways {
  .news, .news-room { min-height: 2.9rem; padding-block: 0; line-height: 1.2 }
  .result, .result-room { gap: 2px; padding-block: 2px }
  .primary, .button { min-height: 2rem; padding-block: 0 }
}
