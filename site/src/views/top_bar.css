header {
  position: sticky;
  top: 0;
  z-index: 5;
  display: flex;
  flex-wrap: wrap;
  align-items: center;
  justify-content: space-between;
  gap: 8px 24px;
  padding: 10px 0;
  background: var(--background);
}

.title, .controls { display: flex; align-items: center; gap: 8px; }

h1 { margin: 0 4px 0 2px; font-size: 1.2rem; white-space: nowrap; }

.clock { margin: 0 8px 0 0; font-size: 2rem; font-weight: 700; line-height: 1; }
.clock.ticking { color: var(--paint); }

.play { min-width: 6.2em; }

.state { width: 7.4em; margin: 0; color: var(--muted-foreground); text-align: right; white-space: nowrap; }
.state.held { color: var(--paint); font-weight: 600; }

.score { display: flex; gap: 24px; margin: 0; }
.score div { display: flex; align-items: baseline; gap: 0 8px; white-space: nowrap; }
dt { margin: 0; color: var(--muted-foreground); font-weight: 400; }
dd { margin: 0; color: var(--foreground); font-size: 1.25rem; font-weight: 700; }

@media (max-width: 1400px) {
  header { column-gap: 12px; }
  .score div { display: grid; line-height: 16px; }
  dt { font-size: 11.5px; }
  dd { font-size: 1.1rem; }
}

@media (640px < width <= 1200px) { h1 { position: absolute; clip-path: inset(50%); } }

@media (640px < width < 1000px) {
  .controls { width: 100%; }
  .state { order: 1; margin-left: auto; }
}

/* On a phone the title and the score scroll away, and the clock's controls stay. */
@media (max-width: 640px) {
  header { --title-height: 32px; top: calc(-48px - var(--title-height)); }
  .title, .controls { width: 100%; gap: 6px; }
  .shift-name { margin-left: auto; }
  h1 { font-size: 1.05rem; }
  .state { position: absolute; top: calc(24px + var(--title-height)); right: 0; width: auto; }
  .clock { margin-right: auto; font-size: 1.45rem; }
  .play { min-width: 5.6em; }
  .controls button { padding-inline: 7px; }

  /* If a phone's font is too wide for one row, the controls take a second. */
  .controls { flex-wrap: wrap; }
}

@media (max-width: 640px) and (pointer: coarse) { header { --title-height: 44px; } }

/* A touch screen's text is larger, so it runs out of room sooner. The controls share what there is. */
@media (width < 390px), (width < 440px) and (pointer: coarse) {
  header { font-size: 14px; }
  .title, .controls { gap: 4px; }
  h1 { min-width: 0; overflow-x: clip; margin-right: 0; line-height: 16px; white-space: normal; }
  .score { gap: 12px; }
  .clock { font-size: 1.25rem; }
  .controls :is(button, .segmented) { flex: auto; }
  .controls button { width: auto; min-width: 30px; padding-inline: 3px; }
  .controls .play { flex-basis: 5.3em; min-width: fit-content; }
}

@media (width < 360px) {
  .controls { gap: 3px; }
  .controls .play { flex-basis: 3.5em; }
  .play :global(svg) { display: none; }
}
