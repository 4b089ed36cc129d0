.console { max-width: 1720px; margin: 0 auto; padding: 0 16px 16px; }

main {
  display: grid;
  grid-template-columns: minmax(0, 1fr) 320px;
  grid-template-rows: auto auto 1fr;
  align-items: start;
  gap: 8px 12px;
}

aside { display: grid; grid-area: 1 / 2 / 4; gap: 8px; position: sticky; top: 52px; }

@media (max-width: 1400px) { main { grid-template-columns: minmax(0, 1fr) 296px; } }

@media (max-width: 999px) {
  main { grid-template-columns: repeat(2, minmax(0, 1fr)); grid-template-rows: none; align-items: stretch; gap: 8px; }
  aside { display: contents; }
  main > :global(*), aside > :global(.radio) { grid-column: 1 / -1; }
  aside > :global(.radio) { order: 1; }
}

@media (max-width: 640px) {
  .console { padding-inline: 10px; }
  main { grid-template-columns: minmax(0, 1fr); }
}
