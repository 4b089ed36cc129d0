.chart { display: grid; grid-template-columns: auto minmax(0, 1fr); gap: 10px; padding: 14px 16px 20px 0; font-size: 12.5px; }
.names, .plot { display: grid; grid-auto-rows: 22px; }
.names { align-items: center; color: var(--muted-foreground); }
.plot, .lane { position: relative; }
.plot, .bar { container-type: inline-size; }

.tick, .due-line, .future { position: absolute; top: 0; bottom: 0; pointer-events: none; }
.tick { border-left: 1px solid var(--border); }
.tick span, .due-line span { position: absolute; translate: -50%; font-size: 11px; }
.tick span { top: 100%; margin-top: 2px; color: var(--muted-foreground); }
.due-line { border-left: 1px dashed var(--foreground); }
.due-line span { bottom: 100%; }

.future { right: 0; background: color-mix(in srgb, var(--card) 32%, transparent); }
.from-now { border-left: 2px solid var(--paint); }

.bar {
  position: absolute;
  top: 3px;
  height: 16px;
  overflow: hidden;
  border-radius: 3px;
  box-shadow: inset -1px 0 var(--card);
  color: var(--background);
  font-size: 10.5px;
  font-weight: 700;
  line-height: 16px;
  text-align: center;
  white-space: nowrap;
}

.look-work { background: var(--kind); }
.look-side_work { background: color-mix(in srgb, var(--kind) 32%, transparent); }
.look-side_wait { --stripe: #4b576b; }
.look-covered { --stripe: var(--tight); }
.look-costly { background: var(--late); }

.look-side_wait, .look-covered {
  background: repeating-linear-gradient(135deg, var(--stripe) 0 2px, transparent 2px 5px);
}

.swatch { display: inline-flex; align-items: center; gap: 5px; color: var(--muted-foreground); font-size: 11.5px; }
.swatch .bar { position: static; width: 16px; height: 10px; }
.key { display: flex; flex-wrap: wrap; gap: 2px 14px; margin: 2px 0 0; }

/* A label is left out where there's no room for it. */
@container (max-width: 38px) { .bar-label { display: none; } }
@container (max-width: 420px) { .tick:nth-child(even) span { display: none; } }
