.reports { min-height: 266px; padding: 2px 12px 10px; scroll-margin-top: 60px; }
.reports :global([role="tabpanel"]) { margin: 0; padding: 8px 0 0; }
.reports :global(.board :is(th, td)) { height: auto; padding-block: 4px; }
.reports :global(.board) { --background: var(--card); }
