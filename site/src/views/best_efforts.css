.best-efforts { display: grid; grid-template-columns: minmax(0, 1fr); align-content: start; gap: 12px; }
.times, .figures { display: grid; grid-template-columns: repeat(3, minmax(0, 1fr)); gap: 8px; }
.times label { gap: 2px; color: var(--muted-foreground); font-size: 0.78rem; font-weight: 400; }
.times input { width: 100%; min-width: 0; color: var(--foreground); font-size: 1rem; }

.answer {
  margin: 0;
  padding: 7px 12px;
  border-radius: 8px;
  background: color-mix(in srgb, var(--ring) 10%, transparent);
  color: var(--primary-text);
  font-size: 0.9rem;
  font-weight: 600;
}

.best-efforts :global(td) { height: auto; padding-block: 6px; }
