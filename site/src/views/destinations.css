.desk { position: relative; height: var(--desk-height); border-color: var(--kind); }
header button { position: absolute; top: 8px; right: 8px; }

.options { margin: 0 -6px; }
li { margin: 0; }

li button {
  display: grid;
  grid-template-columns: 1fr auto;
  gap: 0;
  width: 100%;
  padding: 4px 6px;
  border-radius: 6px;
  line-height: 1.3;
  outline-offset: -2px;
}

li button:hover { background: color-mix(in srgb, var(--kind) 16%, transparent); }
b { font-weight: 600; }
small { grid-column: 1 / 3; color: var(--muted-foreground); font-size: 12.5px; }
.effect { color: var(--tone); font-size: 12.5px; font-weight: 700; }

.nowhere { margin: auto; color: var(--muted-foreground); }
.others { display: grid; grid-template-columns: 2fr 3fr; gap: 8px; }
