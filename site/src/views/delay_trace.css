.trace { display: grid; grid-template-columns: minmax(0, 6fr) minmax(0, 5fr); gap: 12px 20px; }

h3 { margin: 0; font-size: 1rem; }
h3 span { color: var(--muted-foreground); font-weight: 400; }

.account { display: flex; flex-direction: column; }
.waits { flex: 1; margin: 0; padding: 0; list-style: none; outline: none; }
li { display: flex; align-items: center; gap: 8px; margin: 0; padding: 3px 0; line-height: 1.25; }
li div { display: grid; flex: 1; }
b { font-size: 13px; font-weight: 600; }
small { color: var(--muted-foreground); font-size: 12px; }

.cost { min-width: 4em; color: var(--tone, var(--muted-foreground)); font-weight: 700; text-align: right; }

.total {
  display: flex;
  justify-content: space-between;
  margin: 4px 0 0;
  padding-top: 6px;
  border-top: 1px solid var(--border);
  font-weight: 700;
}

@media (max-width: 860px) { .trace { grid-template-columns: minmax(0, 1fr); } }
