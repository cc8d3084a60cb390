.outside { position: absolute; inset-block: 0; background: var(--card); opacity: 0.5; pointer-events: none; }

.cursor {
  position: absolute;
  inset-block: 0;
  width: 18px;
  translate: -50%;
  background: linear-gradient(var(--ring), var(--ring)) center / 2px 100% no-repeat;
  cursor: ew-resize;
}

.cursor::after {
  content: "";
  position: absolute;
  inset: -4px 3px auto;
  height: 22px;
  border: 2px solid var(--card);
  border-radius: 6px;
  background: var(--ring);
}

.picked {
  position: absolute;
  bottom: 0;
  min-width: 2px;
  border-block-start: 3px solid var(--ring);
  background: color-mix(in srgb, var(--ring) 24%, transparent);
  pointer-events: none;
}

.picked span {
  position: absolute;
  bottom: calc(100% + 9px);
  left: 50%;
  translate: -50%;
  padding: 1px 7px;
  border-radius: 6px;
  background: var(--ring);
  color: var(--ring-foreground);
  font-size: 0.78rem;
  font-weight: 600;
  white-space: nowrap;
}
