.drum { position: relative; container-type: inline-size; user-select: none; }
.drum > svg { display: block; width: 100%; overflow: visible; will-change: transform; }

.rug { fill: #53231d; }
.rug-stitch { fill: none; stroke: #b5703c; stroke-width: 1.5; stroke-dasharray: 5 5; opacity: 0.6; }

.box { transform-origin: 200px 288px; transition: transform 140ms; }
.box.struck { transform: scale(1.006, 0.988); transition-duration: 20ms; }
.box.jolted { transform: translateY(-3px) rotate(1deg); transition-duration: 25ms; }

.pad {
  position: absolute;
  left: 26%;
  display: flex;
  align-items: center;
  justify-content: center;
  gap: 0.4em;
  width: 40.5%;
  min-height: 0;
  padding: 0;
  border-radius: 6px;
  color: #5a3210;
  font: italic 4cqi/1 var(--font-heading);
  cursor: pointer;
  touch-action: manipulation;
}

/* A tap is written or judged as the finger lands, so it mustn't go on to scroll the page. */
.pad.heeded { touch-action: none; }

.pad.slap { top: 13.5%; height: 15%; }
.pad.bass { top: 28.5%; height: 24%; }
.pad:hover { background: rgb(255 244 214 / 0.25); }
.pad:focus-visible { outline: 2px solid var(--ink); outline-offset: -3px; }

kbd { border: 1px solid; background: none; color: inherit; font-size: 0.7em; font-style: normal; }

@media (hover: none) {
  kbd { display: none; }
}

.ring {
  fill: none;
  stroke: #fff6e0;
  stroke-width: 3;
  transform-box: fill-box;
  transform-origin: center;
  animation: spread 450ms ease-out forwards;
}

.word { font: italic 19px var(--font-heading); animation: drift 800ms ease-out forwards; }
.accented .word { font-size: 26px; font-weight: 700; }
.player { --from: 0.15; --to: 1; --drift: -16px; fill: var(--cream); text-anchor: end; }
.tenant { --from: 1; --to: 1.7; --drift: 10px; fill: #ffc766; }

@keyframes spread {
  from { scale: var(--from); }
  to { scale: var(--to); opacity: 0; }
}

@keyframes drift {
  50% { opacity: 1; }
  to { translate: var(--drift) -10px; opacity: 0; }
}

@media (prefers-reduced-motion: reduce) {
  .box.struck, .box.jolted { transform: none; }
  .ring { display: none; }
  .word { animation: none; }
}
