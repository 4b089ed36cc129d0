.reports { min-height: 266px; padding: 2px 12px 10px; scroll-margin-top: 60px; }
.reports :global([role="tabpanel"]) { margin: 0; padding: 8px 0 0; }
.reports :global(.board :is(th, td)) { height: auto; padding-block: 4px; }
.reports :global(.board) { --background: var(--card); }

/* The columns are closer than usual, to leave room for the longest reasons. */
@media (min-width: 1000px) {
  .reports :global(.board :is(th, td):not(:first-child)) { padding-inline-start: 8px; }
}
