.desk { transition: border-color 200ms, box-shadow 200ms; }
.desk.asking { border-color: var(--paint); box-shadow: 0 0 22px -8px var(--paint); }

li { display: flex; align-items: center; gap: 10px; margin: 0; padding: 7px 2px; line-height: 1.3; }
li + li { border-top: 1px solid var(--border); }
li div { display: grid; flex: 1; }
li b { font-weight: 600; }
li small { color: var(--muted-foreground); font-size: 12.5px; }
li small span { color: var(--tone); font-weight: 600; }

.answers { display: grid; grid-template-columns: 2fr 1fr; gap: 8px; }
.answers button:last-child { grid-column: 2; }

.quiet {
  display: grid;
  flex: 1;
  place-content: center;
  justify-items: center;
  gap: 6px;
  color: var(--muted-foreground);
  text-align: center;
}

.quiet :global(svg) { width: 32px; height: 32px; opacity: 0.6; }
.quiet p { margin: 0; }

.automatic { margin: 0; padding-top: 10px; border-top: 1px solid var(--border); }

/* It grows if it has to, so that a suggestion never hides a recommendation. On a phone it's only as
   tall as what's in it. */
@media (width > 640px) { .desk { min-height: var(--desk-height); } }
@media (width <= 640px) { .quiet :global(svg) { display: none; } }
