.strip { position: relative; height: 48px; }
.layer { pointer-events: none; }
.profile { fill: color-mix(in srgb, var(--foreground) 12%, var(--card)); }
.efforts { fill: var(--ring); }
.block { fill: var(--tone); }
.block.absent { fill: var(--card); stroke: var(--tone); stroke-width: 1.5; stroke-dasharray: 4 3; }

.ribbons { display: block; width: 100%; height: 44px; }
.ribbons path { fill: var(--tone); opacity: 0.2; }

.number {
  position: absolute;
  inset-block: 0;
  container-type: inline-size;
  display: flex;
  align-items: end;
  justify-content: center;
  min-width: 3px;
  min-height: 0;
  padding: 0;
  border-radius: 0;
  background: none;
  color: var(--card);
  font-size: 0.85rem;
  font-weight: 700;
  cursor: pointer;
}

.number.absent { color: var(--foreground); }
.number:hover { background: color-mix(in srgb, var(--foreground) 14%, transparent); }
.number[aria-pressed="true"] { box-shadow: 0 -3px 0 var(--card), 0 -6px 0 var(--foreground); }

@container (width < 17px) {
  .number span { display: none; }
}
