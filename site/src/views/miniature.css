.miniature { display: block; width: 100%; height: auto; border-radius: 3px; background: #e6bb7e; }
.beat-lines { stroke: rgb(74 38 12 / 0.25); stroke-width: 3.6; stroke-dasharray: 0.1 3.9; }
.bar-line { stroke: #8a5426; stroke-width: 0.2; }
.soft { fill: var(--ink); }
.hard { fill: var(--accent-ink); stroke: var(--accent-ink); stroke-width: 0.25; }
