.shadow { fill: rgb(0 0 0 / 0.35); }
.top, .flank, .front { stroke: #5b3415; stroke-width: 3; stroke-linejoin: round; }
.top { fill: #b47a3d; }
.flank { fill: #83501f; }
.grain { fill: none; stroke: rgb(96 48 10 / 0.14); stroke-width: 1.3; }
.edge-line { stroke: rgb(96 48 10 / 0.4); stroke-dasharray: 2 5; }
.screw { fill: #8a6633; }

.door { fill: #25655e; stroke: #3a210d; stroke-width: 2; }
.door-trim { stroke: #173c38; stroke-width: 1.6; }
.fanlight { fill: var(--lamp); }
.spilled-light { fill: var(--lamp); opacity: 0.2; }

.pipe { fill: none; stroke: #756a64; stroke-width: 8; }
.cowl { fill: #94877f; }

.smoke {
  fill: var(--cream);
  opacity: 0;
  transform-box: fill-box;
  transform-origin: center;
}

@media (prefers-reduced-motion: no-preference) {
  .smoke { animation: rise 4.5s linear infinite; }
}

@keyframes rise {
  20% { opacity: 0.25; }
  to { translate: 20px -26px; scale: 2.4; }
}
