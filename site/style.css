@import "stet/look";

@palette { color: #f7c531; gray: cool }

:root {
  --background: #0e1218;
  --card: #161b24;
  --popover: #1b212c;
  --border: #2a3341;
  --font-size: 14px;
  --radius: 8px;
  --font-figures: ui-monospace, "SF Mono", "Cascadia Mono", "Liberation Mono", monospace;
  --paint: #f7c531;
  --good: #5fd69b;
  --tight: #ffb057;
  --late: #ff7078;
}

/* Each kind of vehicle keeps its color wherever it, or one of its tasks, appears. */
.kind-loader { --kind: #5cb8ff; }
.kind-fuel_truck { --kind: #c79bff; }
.kind-tug { --kind: #45d6c8; }
.kind-crew { --kind: #a4b1c4; }

.tone-good { --tone: var(--good); }
.tone-tight { --tone: var(--tight); }
.tone-late { --tone: var(--late); }

.figure { font-family: var(--font-figures); font-variant-numeric: tabular-nums; }

.panel {
  background: var(--card);
  border: 1px solid var(--border);
  border-radius: 10px;
}

@media (prefers-reduced-motion: reduce) {
  * { transition: none !important; animation: none !important; }
}
