.chart { padding: 16px 28px 10px 14px; scroll-margin: 12px; }

header { display: grid; grid-template-columns: minmax(0, 1fr) auto; align-items: center; gap: 0 16px; margin: -4px -10px 14px 4px; }
.story { display: contents; }
.story h2 :global(.verdict) { vertical-align: 1px; }
.story p { grid-area: 2 / 1 / 3 / -1; margin: 0; color: var(--muted-foreground); font-size: 0.9rem; }
.story .link { font-size: inherit; }
.story .link:not(:last-child) { margin-inline-end: 8px; }
.controls { display: flex; flex-wrap: wrap; align-items: center; gap: 6px 10px; }
.tools { display: flex; align-items: center; gap: 2px; }

.lanes { display: grid; grid-template-columns: 44px minmax(0, 1fr); }

.lane-name {
  padding: 10px 8px 0 0;
  color: var(--muted-foreground);
  font-size: 0.72rem;
  font-weight: 600;
  line-height: 1;
  text-align: end;
}

.lane-name:first-child { padding-block-start: 36px; }
.lane-name:nth-child(3) { margin-block-start: -22px; }

@media (width < 640px) {
  .chart { padding-inline: 6px 22px; }
  header { grid-template-columns: minmax(0, 1fr); gap: 4px; margin-inline-start: 10px; }
}
