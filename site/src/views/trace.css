.grid { stroke: var(--border); }
.gaps { fill: var(--foreground); opacity: 0.03; }

.hatching {
  position: absolute;
  inset-block: 20px 0;
  background: repeating-linear-gradient(135deg, var(--input) 0 1px, transparent 1px 7px);
  opacity: 0.55;
}

.power {
  fill: color-mix(in srgb, var(--foreground) 9%, var(--card));
  stroke: color-mix(in srgb, var(--foreground) 36%, var(--card));
}

.power.extra {
  fill: color-mix(in srgb, var(--foreground) 28%, var(--card));
  stroke: color-mix(in srgb, var(--foreground) 65%, var(--card));
}

.band { fill: var(--tone); opacity: 0.1; }
.attempt .power { fill: color-mix(in srgb, var(--tone) 42%, var(--card)); stroke: var(--tone); stroke-width: 1.3; }
.target { fill: none; stroke: var(--foreground); stroke-width: 1.2; stroke-dasharray: 4 3; }
.absent { fill: none; stroke: var(--tone); stroke-width: 1.5; stroke-dasharray: 4 3; }

.by-hand { position: absolute; inset-block: 0; border: 1.5px solid var(--foreground); border-block-end: 0; pointer-events: none; }
.by-hand :global(svg) { position: absolute; bottom: calc(100% + 3px); left: 50%; translate: -50%; width: 16px; max-width: none; height: 16px; }

.watt-tick, .caption, .time-axis span {
  position: absolute;
  color: var(--muted-foreground);
  font-size: 0.72rem;
  white-space: nowrap;
  pointer-events: none;
}

.watt-tick { right: calc(100% + 8px); translate: 0 -50%; }
.caption { top: 2px; translate: -50%; }
.time-axis { position: relative; height: 22px; }
.time-axis span { top: 4px; translate: -50%; }

@media (width < 640px) {
  .time-axis span:nth-child(even), .caption { display: none; }
}
