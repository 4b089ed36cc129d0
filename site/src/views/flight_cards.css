.cards { display: grid; grid-template-columns: repeat(6, minmax(0, 1fr)); gap: 8px; }

.flight { position: relative; padding: 8px 5px 5px; container-type: inline-size; }
.flight.gone { background: #11161d; }

.flight:hover { border-color: #4b576b; }
.flight.traced { border-color: #9aa8bd; }

/* The flight's code is the button, and it's stretched over the whole card. */
h2 button { position: static; font: inherit; white-space: nowrap; }
h2 button::after { content: ""; position: absolute; inset: 0; }

header { padding: 0 4px; line-height: 1.35; white-space: nowrap; }
header div { display: flex; align-items: baseline; justify-content: space-between; gap: 2px; }

h2 { margin: 0; font-size: 1.1rem; }
.due { font-size: 12px; }
.destination { color: var(--muted-foreground); font-size: 12px; }
.outlook { color: var(--tone); font-size: 12px; font-weight: 700; }

.captions {
  display: flex;
  justify-content: space-between;
  margin: 5px 4px 2px;
  padding-top: 4px;
  border-top: 1px solid var(--border);
  color: var(--muted-foreground);
  font-size: 10px;
  letter-spacing: 0.06em;
  text-transform: uppercase;
}

ul { display: grid; gap: 2px; margin: 0; padding: 0; list-style: none; }

/* The row fills from the left as its task is worked on. */
li {
  display: grid;
  grid-template-columns: minmax(0, 1fr) auto;
  align-items: center;
  margin: 0;
  padding: 2px 5px 2px 7px;
  border-radius: 2px 5px 5px 2px;
  box-shadow: inset 2px 0 var(--kind);
  background: linear-gradient(color-mix(in srgb, var(--kind) 22%, transparent) 0 0) no-repeat;
  background-size: var(--progress) 100%;
  font-size: 12.5px;
  line-height: 1.2;
  white-space: nowrap;
  transition: background-size var(--minute) linear;
}

li.deciding { outline: 1px solid color-mix(in srgb, var(--paint) 60%, transparent); }
li.done { --kind: #3a4557; background: none; color: #7d8a9d; }

b { font-weight: 600; }
mark { margin-left: 5px; padding: 0; background: none; color: var(--paint); font-size: 10.5px; }

.doing { grid-row: 2; color: var(--muted-foreground); font-size: 11.5px; }
.done .doing { color: inherit; }
.unserved .doing { color: var(--tight); font-weight: 600; }
.spare { grid-area: 1 / 2 / 3; color: var(--tone, inherit); font-size: 14px; font-weight: 700; }

/* A narrow card has a mark in place of the word, and the whole second line for the status. */
@container (max-width: 146px) {
  mark { font-size: 0; }
  mark::before { content: "◆"; font-size: 10px; }
  .spare { grid-row: 1; font-size: 13px; line-height: 15px; }
  .spare :global(svg) { display: block; }
  .doing { grid-column: 1 / 3; }
}

@media (width < 940px), (1000px <= width < 1260px) { .cards { grid-template-columns: repeat(3, minmax(0, 1fr)); } }
@media (max-width: 520px) { .cards { grid-template-columns: repeat(2, minmax(0, 1fr)); } }
