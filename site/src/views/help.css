.help { width: min(820px, calc(100vw - 32px)); max-width: none; }
header { display: flex; align-items: center; justify-content: space-between; }
h2 { margin: 0; }

.halves { display: grid; grid-template-columns: 3fr 2fr; gap: 0 32px; margin-top: -8px; }
h3 { margin: 12px 0 4px; color: var(--paint); font-size: 1rem; }
p { margin: 0; }

@media (max-width: 700px) { .halves { grid-template-columns: 1fr; } }
