@import "stet/look";

@palette { color: #f7c531; gray: cool }

:root {
  --background: light-dark(#fff, #0e1218);
  --card: light-dark(#fff, #161b24);
  --popover: light-dark(#fff, #1b212c);
  --border: #2a3341;
  --font-size: 14px;
  --radius: 8px;
  --font-figures: ui-monospace, "SF Mono", "Cascadia Mono", "Liberation Mono", monospace;
  --paint: #f7c531;
  --good: #5fd69b;
  --tight: #ffb057;
  --late: #ff7078;
}

/* Each kind of vehicle keeps its color wherever it, or one of its tasks, appears. */
.kind-loader { --kind: #5cb8ff; }
.kind-fuel_truck { --kind: #c79bff; }
.kind-tug { --kind: #45d6c8; }
.kind-crew { --kind: #a4b1c4; }

.tone-good { --tone: var(--good); }
.tone-plain { --tone: var(--muted-foreground); }
.tone-tight { --tone: var(--tight); }
.tone-late { --tone: var(--late); }

.figure { font-family: var(--font-figures); font-variant-numeric: tabular-nums; }

.panel {
  background: var(--card);
  border: 1px solid var(--border);
  border-radius: 10px;
}

/* A vehicle's short name, in its color. */
.unit-tag {
  display: inline-grid;
  place-items: center;
  flex: none;
  width: 30px;
  height: 22px;
  border-radius: 5px;
  background: var(--kind);
  color: var(--background);
  font-size: 12px;
  font-weight: 800;
}

@media (prefers-reduced-motion: reduce) {
  * { transition: none !important; animation: none !important; }
}

/* The panel where decisions are made. It has the recommendations, a picked vehicle's choices or the
   debrief. Each one's sheet sizes it by --desk-height, so that what's below doesn't jump about. */
.desk { --desk-height: 392px; display: flex; flex-direction: column; gap: 8px; padding: 12px; outline: none; }
.desk h2 { margin: 0; font-size: 1.1rem; }
.desk header p { margin: 2px 0 0; color: var(--muted-foreground); font-size: 12.5px; line-height: 1.35; }
.desk ul { flex: 1; min-height: 0; margin: 0; padding: 0; overflow-y: auto; list-style: none; }
