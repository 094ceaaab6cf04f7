.rosette { fill: none; stroke: #8f3a1c; stroke-width: 4; stroke-dasharray: 3 3.8; opacity: 0.7; }
.hole { fill: var(--inside); stroke: #6e411d; stroke-width: 3; transition: fill 300ms; }
.knocking .hole { fill: #7a420f; transition-duration: 20ms; }

.eyes, .look { transition: translate 300ms, scale 300ms, rotate 300ms; }
.white { fill: #fff3d6; }
.pupil { fill: var(--inside); }
.closed-eye { fill: none; stroke: #fff3d6; stroke-width: 3; stroke-linecap: round; }

@media (prefers-reduced-motion: no-preference) {
  .open-eye { animation: blink 5s infinite; }
}

@keyframes blink {
  0%, 95%, 100% { scale: 1; }
  97.5% { scale: 1 0.08; }
}
