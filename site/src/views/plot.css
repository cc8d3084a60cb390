.plot {
  position: relative;
  height: clamp(220px, 29vh, 380px);
  border-block-end: 1px solid var(--input);
}

.quarter {
  position: absolute;
  bottom: 0;
  display: flex;
  align-items: end;
  justify-content: center;
  border-block-start: 2.5px solid var(--foreground);
  background: color-mix(in srgb, var(--card) 22%, transparent);
  pointer-events: none;
}

.quarter + .quarter { border-inline-start: 1px solid var(--card); }

.quarter span {
  margin-block-end: 10px;
  padding: 1px 6px;
  border-radius: 6px;
  background: var(--card);
  font-size: clamp(0.68rem, 1.3vw, 1rem);
  font-weight: 650;
  white-space: nowrap;
}
