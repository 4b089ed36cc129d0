.aircraft { filter: drop-shadow(4px 6px 3px rgb(0 0 0 / 0.5)); }
.body { fill: #eef2f7; }
.wing { fill: #b9c3d1; }
.livery { fill: var(--livery); }
.glass { fill: #1b2533; }

.paint { fill: var(--kind); }
.wheels { fill: #05070a; }
.belt { fill: #39465a; stroke: var(--kind); }
.ribs { stroke: var(--kind); }
.bar { stroke: var(--kind); stroke-width: 3; stroke-linecap: round; }

.van { fill: #8794a8; }
.van-label { fill: #0e1218; font-size: 10px; font-weight: 700; text-anchor: middle; }
