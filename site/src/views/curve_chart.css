.curve { position: relative; height: 150px; margin: 8px 12px 14px 32px; cursor: crosshair; touch-action: pan-y; user-select: none; }
.curve svg { overflow: visible; }
.grid { stroke: var(--border); }
.area { fill: var(--ring); opacity: 0.09; }
path.between { fill: none; stroke: var(--ring); stroke-width: 2.2; }
path.whole { fill: none; stroke: var(--input); stroke-width: 1.5; stroke-dasharray: 3 3; }

.curve span { position: absolute; color: var(--muted-foreground); font-size: 0.72rem; white-space: nowrap; }
.watts { right: calc(100% + 6px); translate: 0 -50%; }
.time { top: calc(100% + 4px); translate: -50%; }

.dot {
  position: absolute;
  width: 13px;
  height: 13px;
  translate: -50% -50%;
  border: 2px solid var(--card);
  border-radius: 50%;
  background: var(--ring);
}

.key { display: flex; justify-content: center; gap: 16px; }
.key span::before { content: ""; display: inline-block; width: 16px; margin-inline-end: 6px; vertical-align: middle; }
.key .between::before { border-top: 2.2px solid var(--ring); }
.key .whole::before { border-top: 1.5px dashed var(--input); }
