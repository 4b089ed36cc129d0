.console { max-width: 1720px; margin: 0 auto; padding: 0 16px 16px; }

main {
  display: grid;
  grid-template-columns: minmax(0, 1fr) 320px;
  grid-template-rows: auto auto 1fr;
  align-items: start;
  gap: 8px 12px;
}

aside { display: grid; grid-area: 1 / 2 / 4; gap: 8px; position: sticky; top: 52px; }

@media (max-width: 1240px) {
  main { grid-template-columns: minmax(0, 1fr); }
  aside { grid-area: auto; position: static; grid-template-columns: repeat(auto-fit, minmax(300px, 1fr)); }
}
