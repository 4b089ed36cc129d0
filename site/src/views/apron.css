.apron { overflow: auto hidden; --move: min(var(--minute), 900ms); }
svg { display: block; width: 100%; min-width: 640px; user-select: none; }
text { text-anchor: middle; }

.concrete { fill: #222a36; }
.joint { stroke: #1c232e; }
.road { fill: #12161d; }
.road-edge { stroke: #66738a; stroke-width: 1.5; }
.road-middle { stroke: #3a4557; stroke-dasharray: 14 12; }
.terminal { fill: #323d4f; }
.windows { stroke: #f7dc8a; stroke-opacity: 0.35; stroke-width: 4; stroke-dasharray: 12 4; }

.bay { fill: transparent; stroke: #434f63; }
.lead-in { fill: none; stroke: var(--paint); stroke-width: 2; opacity: 0.65; }
.sign { fill: #0e1218; }
.sign-text { fill: var(--paint); font-size: 12px; font-weight: 700; letter-spacing: 0.05em; }
.away-code { fill: #a9b5c7; font-size: 21px; font-weight: 700; }
.away-note { fill: #a9b5c7; font-size: 14px; }

.parked, .pushing { transition: translate var(--move) linear, opacity var(--move); }
.crew { transition: translate var(--move), opacity var(--move); }
.away { opacity: 0; }

.target, .marker { cursor: pointer; }
.outline { fill: var(--tone); fill-opacity: 0.06; stroke: var(--tone); stroke-width: 2; stroke-dasharray: 7 5; }
.target:hover .outline { fill-opacity: 0.18; stroke-dasharray: none; }
.pill { fill: var(--background); stroke: var(--tone); }
.target text { fill: var(--tone); font-size: 14px; font-weight: 700; }

.halo { fill: var(--kind); stroke: var(--kind); stroke-width: 2; fill-opacity: 0.2; opacity: 0; pointer-events: none; }
.marker:hover .halo { opacity: 0.5; }
.marker.picked .halo { opacity: 1; }

.route { pointer-events: none; }
.route path { fill: none; stroke: var(--kind); stroke-width: 2; stroke-dasharray: 2 6; stroke-linecap: round; }
.route circle { fill: var(--kind); }

.marker { transition: translate var(--move) linear; }
.across { transition: translate calc(var(--move) * 0.35) ease-out; }
.marker.serving { transition-duration: calc(var(--move) * 0.6); }
.serving .across { transition-delay: calc(var(--move) * 0.55); }
.chassis { transition: rotate calc(var(--move) * 0.35); }
.towing .chassis { rotate: 90deg; transition-delay: calc(var(--move) * 0.55); }
.tag { fill: #0e1218; font-size: 13px; font-weight: 800; }

.broken .chassis { filter: grayscale(1) brightness(0.8); }
.fault { fill: var(--late); stroke: #0e1218; stroke-linejoin: round; }
.fault-mark { fill: #0e1218; font-size: 11px; font-weight: 800; }
