.radio { padding: 12px 12px 8px; }
h2 { margin: 0 0 4px; font-size: 1.1rem; }
ol { height: 126px; margin: 0; padding: 0; overflow-y: auto; list-style: none; font-size: 12.5px; }
li { margin: 0; line-height: 21px; }
.figure { color: var(--muted-foreground); }
.trouble { color: var(--late); }
