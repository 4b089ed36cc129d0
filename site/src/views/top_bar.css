/* The blocks below go from wide windows to narrow ones. A size that keeps shrinking is a variable,
   so each block only gives it a new value. */
header {
  --edge: 10px;
  --row-gap: 8px;
  --title-gap: 8px;
  --controls-gap: 8px;
  --clock-size: 2rem;
  --play-width: 6.2em;

  position: sticky;
  top: 0;
  z-index: 5;
  display: flex;
  flex-wrap: wrap;
  align-items: center;
  justify-content: space-between;
  gap: var(--row-gap) 24px;
  padding: var(--edge) 0;
  background: var(--background);
}

.title { display: flex; align-items: center; gap: var(--title-gap); }
h1 { margin: 0 4px 0 2px; font-size: 1.2rem; white-space: nowrap; }

.score { display: flex; gap: 24px; margin: 0; }
.score div { display: flex; align-items: baseline; gap: 0 8px; white-space: nowrap; }
dt { margin: 0; color: var(--muted-foreground); font-weight: 400; }
dd { margin: 0; color: var(--foreground); font-size: 1.25rem; font-weight: 700; }

.controls { display: flex; align-items: center; gap: var(--controls-gap); }
.state { width: 7.4em; margin: 0; color: var(--muted-foreground); text-align: right; white-space: nowrap; }
.state.held { color: var(--paint); font-weight: 600; }
.clock { margin: 0 8px 0 0; font-size: var(--clock-size); font-weight: 700; line-height: 1; }
.clock.ticking { color: var(--paint); }
.play { min-width: var(--play-width); }

/* Each of the score's figures goes under its label. */
@media (width <= 1400px) {
  header { --score-line: 16px; column-gap: 12px; }
  .score div { display: grid; line-height: var(--score-line); }
  dt { font-size: 11.5px; }
  dd { font-size: 1.1rem; }
}

/* Only a screen reader has the heading, until a phone gives the title a row to itself. */
@media (640px < width <= 1200px) { h1 { position: absolute; clip-path: inset(50%); } }

/* The controls take a row of their own. */
@media (width < 1000px) {
  .controls { width: 100%; }
  .state { order: 1; margin-left: auto; }
}

/* On a phone the title, the score and the controls have a row each. */
@media (width <= 640px) {
  header {
    --title-gap: 6px;
    --controls-gap: 6px;
    --clock-size: 1.45rem;
    --play-width: 5.6em;
    --button-padding: 7px;

    /* The title's row is as high as its buttons, which are larger on a touch screen. */
    --title-height: 32px;
    @media (pointer: coarse) { --title-height: 44px; }

    --score-top: calc(var(--edge) + var(--title-height) + var(--row-gap));
    --score-height: calc(2 * var(--score-line));
    --controls-top: calc(var(--score-top) + var(--score-height) + var(--row-gap));

    /* The title and the score scroll away, and the bar sticks with an edge above the controls. */
    top: calc(var(--edge) - var(--controls-top));
  }

  .title { width: 100%; }
  h1 { font-size: 1.05rem; }
  .shift-name { margin-left: auto; }

  /* The clock's state, which is one 20px line, moves to the middle of the score's row. */
  .state { position: absolute; top: calc(var(--score-top) + (var(--score-height) - 20px) / 2); right: 0; width: auto; }

  /* If a phone's font is too wide for one row, the controls take a second. */
  .controls { flex-wrap: wrap; }
  .clock { margin-right: auto; }
  .controls button { padding-inline: var(--button-padding); }
}

/* On a small phone the buttons share what room there is. A touch screen's text is larger, so it
   runs out of room sooner. */
@media (width < 390px), (width < 440px) and (pointer: coarse) {
  header {
    --title-gap: 4px;
    --controls-gap: 4px;
    --clock-size: 1.25rem;
    --play-width: 5.3em;
    --button-padding: 3px;

    font-size: 14px;
  }

  h1 { min-width: 0; overflow-x: clip; margin-right: 0; line-height: 16px; white-space: normal; }
  .score { gap: 12px; }
  .segmented { flex: auto; }
  .controls button { flex: auto; width: auto; min-width: 30px; }
  .controls .play { flex-basis: var(--play-width); min-width: fit-content; }
}

/* On the smallest, Play has no room for its icon. */
@media (width < 360px) {
  header { --controls-gap: 3px; --play-width: 3.5em; }
  .play :global(svg) { display: none; }
}
