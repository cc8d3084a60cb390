.plot {
  position: relative;
  height: clamp(220px, 29vh, 380px);
  border-block-end: 1px solid var(--input);
  cursor: crosshair;
  touch-action: pan-y;
  user-select: none;
}

.quarter {
  position: absolute;
  bottom: 0;
  display: flex;
  align-items: end;
  justify-content: center;
  border-block-start: 2.5px solid var(--foreground);
  background: color-mix(in srgb, var(--card) 22%, transparent);
  pointer-events: none;
}

.quarter + .quarter { border-inline-start: 1px solid var(--card); }

.quarter span {
  z-index: 1;
  margin-block-end: 10px;
  padding: 1px 6px;
  border-radius: 6px;
  background: var(--card);
  font-size: clamp(0.68rem, 1.3vw, 1rem);
  font-weight: 650;
  white-space: nowrap;
}

.readout { position: absolute; inset-block: 0; border-left: 1px solid var(--muted-foreground); pointer-events: none; }

.readout span {
  position: absolute;
  top: 0;
  left: 6px;
  padding: 2px 8px;
  border-radius: 6px;
  background: var(--foreground);
  color: var(--card);
  font-size: 0.78rem;
  white-space: nowrap;
}

.readout.flipped span { right: 6px; left: auto; }
