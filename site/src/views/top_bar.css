header {
  position: sticky;
  top: 0;
  z-index: 5;
  display: flex;
  flex-wrap: wrap;
  align-items: center;
  justify-content: space-between;
  gap: 8px 24px;
  padding: 10px 0;
  background: var(--background);
}

.title, .controls { display: flex; align-items: center; gap: 8px; }

h1 { margin: 0 4px 0 2px; font-size: 1.2rem; white-space: nowrap; }

.clock { margin: 0 8px 0 0; font-size: 2rem; font-weight: 700; line-height: 1; }
.clock.ticking { color: var(--paint); }

.play { min-width: 6.2em; }

.state { min-width: 7.5em; margin: 0; color: var(--muted-foreground); text-align: right; }
.state.held { color: var(--paint); font-weight: 600; }

.score { display: flex; gap: 24px; margin: 0; }
.score div { display: flex; align-items: baseline; gap: 8px; white-space: nowrap; }
dt { margin: 0; color: var(--muted-foreground); font-weight: 400; }
dd { margin: 0; color: var(--foreground); font-size: 1.25rem; font-weight: 700; }
