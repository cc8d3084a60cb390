.summary {
  display: flex;
  flex-wrap: wrap;
  align-items: end;
  justify-content: space-between;
  gap: 12px 32px;
}

h1 { margin: 0; font-size: clamp(1.35rem, 2.4vw, 1.9rem); letter-spacing: -0.02em; overflow-wrap: anywhere; }
h1 .badge { vertical-align: middle; letter-spacing: 0; }

.tally { display: flex; flex-wrap: wrap; align-items: center; gap: 6px; margin: 6px 0 0; }
.tally strong { margin-inline-end: 6px; font-weight: 600; }
