.suggestion {
  display: grid;
  gap: 6px;
  margin-top: auto;
  padding: 8px;
  border: 1px dashed var(--kind);
  border-radius: 8px;
  background: color-mix(in srgb, var(--kind) 8%, transparent);
  line-height: 1.3;
}

.heading { display: flex; align-items: center; gap: 10px; }
h3 { display: grid; flex: 1; margin: 0; font-size: inherit; font-weight: 600; line-height: inherit; }
.saving { color: var(--good); font-size: 12.5px; font-weight: 700; }

p { margin: 0; }
b { font-weight: 600; white-space: nowrap; }

li { display: flex; justify-content: space-between; margin: 0; font-size: 12.5px; }
li span { color: var(--tone); font-variant-numeric: tabular-nums; font-weight: 600; }
