.lanes { display: grid; grid-template-columns: 40px minmax(0, 1fr); }

.lane-name {
  padding-inline-end: 6px;
  color: var(--muted-foreground);
  font-size: 0.72rem;
  font-weight: 600;
  line-height: 1;
  text-align: end;
}

.lane-name:first-child { padding-block-start: 44px; }

.plot { position: relative; height: clamp(220px, 32vh, 380px); border-block-end: 1px solid var(--input); }
