.fleet { display: grid; align-content: start; padding: 12px 6px 6px; }

h2 { margin: 0 6px 6px; font-size: 1.1rem; }

button { display: flex; align-items: center; gap: 10px; padding: 6px; border-radius: 6px; white-space: nowrap; }
button:hover:enabled, button[aria-pressed="true"] { background: color-mix(in srgb, var(--kind) 16%, transparent); }

b { font-weight: 600; }
.duty { margin-left: auto; font-size: 12.5px; }
.free .duty { color: var(--muted-foreground); }
.broken .duty { color: var(--late); font-weight: 600; }
.broken .unit-tag { background: #7d8a9d; }
