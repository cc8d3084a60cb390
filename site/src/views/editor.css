.editor { width: min(1020px, 100vw - 24px); max-width: none; }
.editor form { max-width: none; }
.halves { display: grid; grid-template-columns: repeat(auto-fit, minmax(min(340px, 100%), 1fr)); gap: 20px 28px; }

.half {
  --code-min-height: 13rem;
  --code-max-height: 13rem;
  display: grid;
  grid-template-columns: minmax(0, 1fr);
  align-content: start;
  gap: 10px;
}

.half header { display: flex; align-items: center; justify-content: space-between; min-height: 2.4rem; }
.half h2 { margin: 0; font-size: 1.15rem; }
.setting { display: flex; align-items: center; gap: 8px; font-weight: 400; }
.setting input { width: 4.5rem; }

textarea { display: block; width: 100%; field-sizing: fixed; height: 13rem; resize: none; font: 0.85rem/1.5 ui-monospace, monospace; }

.preview { min-height: 76px; }
.preview p { margin: 6px 0 0; font-size: 0.9rem; }
.picture { position: relative; height: 48px; }
.picture path { fill: color-mix(in srgb, var(--foreground) 30%, var(--card)); }
code { white-space: nowrap; }

footer { align-items: center; }
footer .note { margin-inline-end: auto; }

.file {
  display: grid;
  place-content: center;
  justify-items: center;
  gap: 6px;
  height: 13rem;
  padding: 16px;
  border: 1px dashed var(--input);
  border-radius: var(--radius);
  overflow-wrap: anywhere;
}
