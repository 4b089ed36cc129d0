header { display: flex; align-items: center; justify-content: space-between; }
h2 { margin: 0; }

.shifts { display: grid; gap: 8px; }

.shift {
  display: grid;
  grid-template-columns: 1fr auto;
  gap: 2px 12px;
  padding: 10px 12px;
  border: 1px solid var(--border);
  border-radius: 8px;
  white-space: normal;
}

.shift:hover { border-color: var(--paint); }
.shift small { grid-column: 1 / 3; color: var(--muted-foreground); font-size: 13px; }
.to-beat { color: var(--paint); font-size: 13px; }

form { display: grid; grid-template-columns: 1fr auto auto; align-items: end; gap: 8px; }
form > * { align-self: end; margin: 0; }
.hint { margin-top: 0; color: var(--muted-foreground); font-size: 13px; }
