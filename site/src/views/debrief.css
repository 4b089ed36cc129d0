.debrief { height: var(--desk-height); border-color: #9aa8bd; }
.win { border-color: var(--good); box-shadow: 0 0 22px -8px var(--good); }
.win h2, .win .result b { color: var(--good); }

p { margin: 0; }
p.muted { font-size: 12.5px; }
.result b { font-size: 2.8rem; line-height: 1.25; }

.debrief .shares { padding-top: 6px; border-top: 1px solid var(--border); }
li { display: grid; grid-template-columns: 7.6em 1fr 2em; align-items: center; gap: 8px; margin: 0; line-height: 23px; }
li b { text-align: right; }
.share { height: 10px; border-radius: 3px; background: var(--late); }

.next { display: grid; grid-template-columns: 1fr 1fr; gap: 8px; }
