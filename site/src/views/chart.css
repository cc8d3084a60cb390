.chart { padding: 16px 28px 10px 14px; scroll-margin: 12px; }

header { display: flex; flex-wrap: wrap; align-items: start; gap: 4px 16px; margin: 0 -10px 8px 4px; }
.story { flex: 1 1 20rem; min-height: 3.4rem; }
.story h2 :global(.verdict) { vertical-align: 1px; }
.story p { margin: 3px 0 0; color: var(--muted-foreground); font-size: 0.9rem; }
.story .link { font-size: inherit; }
.tools { display: flex; align-items: center; gap: 2px; }

.lanes { display: grid; grid-template-columns: 44px minmax(0, 1fr); }

.lane-name {
  padding: 10px 8px 0 0;
  color: var(--muted-foreground);
  font-size: 0.72rem;
  font-weight: 600;
  line-height: 1;
  text-align: end;
}

.lane-name:first-child { padding-block-start: 36px; }
.lane-name:nth-child(3) { margin-block-start: -22px; }
