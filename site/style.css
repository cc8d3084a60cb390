@import "stet/look";

@palette { color: #4338ca; gray: warm; buttons: ink }

:root {
  --font-size: 15px;
  --page: light-dark(#f5f3ee, #131211);
}

body { background: var(--page); font-variant-numeric: tabular-nums; }

/* Whatever stands for an interval takes its color from the tone of its verdict. */
.tone-good { --tone: light-dark(#0e8a6a, #3ecfa4); }
.tone-weak { --tone: light-dark(#d98200, #f5b13d); }
.tone-short { --tone: light-dark(#b23fb0, #e287e0); }
.tone-missed { --tone: light-dark(#d92d3a, #ff7079); }
.tone-beyond { --tone: light-dark(#1580c9, #5ab8f5); }
.tone-unsure { --tone: light-dark(#6b7689, #a0abbd); }

.app { max-width: 1560px; margin-inline: auto; padding: 0 clamp(12px, 2.2vw, 32px) 32px; }
.app main { display: grid; grid-template-columns: minmax(0, 1fr); gap: 16px; }

.top-bar { display: flex; align-items: center; gap: 6px; padding-block: 12px; }
.wordmark { display: flex; align-items: center; gap: 8px; margin-inline-end: auto; font-weight: 650; }
.wordmark svg { color: var(--primary-text); }

@media (width < 640px) {
  .top-bar { flex-wrap: wrap; }
  .wordmark { flex-basis: calc(100% - 60px); }
  .top-bar .primary { flex: 1; }
}

.panel {
  padding: 16px 18px;
  border: 1px solid var(--border);
  border-radius: 14px;
  background: var(--card);
}

.panel h2 { margin: 0; font-size: 1.05rem; }
.note { margin: 0; color: var(--muted-foreground); font-size: 0.82rem; }

.verdict {
  padding: 2px 9px;
  border-radius: 99px;
  background: color-mix(in srgb, var(--tone) 14%, transparent);
  color: color-mix(in srgb, var(--tone) 70%, var(--foreground));
  font-size: 0.82rem;
  font-weight: 600;
  white-space: nowrap;
}

.figures { display: flex; flex-wrap: wrap; gap: 8px 28px; margin: 0; }
.figures dt { color: var(--muted-foreground); font-size: 0.78rem; font-weight: 400; }
.figures dd { margin: 0; font-size: 1.25rem; font-weight: 600; }

/* A drawing that's stretched over its parent, whose lines keep their width. */
.layer { position: absolute; inset: 0; width: 100%; height: 100%; }
.layer * { vector-effect: non-scaling-stroke; stroke-linejoin: round; }

/* On a wide screen the best efforts stay beside the chart, in sight while the cursors move. */
@media (width >= 1180px) {
  .app main { grid-template-columns: minmax(0, 1fr) 360px; grid-template-rows: auto auto 1fr; align-items: start; }
  .summary { grid-column: 1 / -1; }
  .best-efforts { grid-area: 2 / 2 / 4; }
}

/* The tables sit on panels, and their first columns hold words, though they sort as numbers. */
.panel tr:not(:hover, :has([aria-current="true"])) { --row-background: var(--card); }
.panel :is(th, td):first-child { text-align: start; }
.panel th:first-child button { flex-direction: row; }
