.intervals { padding: 4px 18px 12px; }
footer { display: flex; flex-wrap: wrap; align-items: center; justify-content: space-between; gap: 4px 12px; padding-block-start: 8px; }

.prescribed { white-space: nowrap; }
.prescribed b { display: inline-block; min-width: 1.3em; }
.verdicts { display: flex; flex-wrap: wrap; gap: 4px; }

.pacing { display: inline-flex; align-items: center; gap: 6px; vertical-align: middle; }
.pacing span { min-width: 2.7em; }
.pacing rect { fill: var(--tone); }
.pacing line { stroke: var(--foreground); stroke-dasharray: 2 2; }

/* The seven columns just fit a tablet. */
@media (640px <= width < 1300px) {
  .intervals :global(:is(th, td)) { padding-inline: 6px; }
}
