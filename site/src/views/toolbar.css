.toolbar, .tools, .group, .tempo { display: flex; align-items: center; }
.toolbar { flex-wrap: wrap; gap: 0.6rem 0.75rem; }
.group { gap: 0.35rem; }
.play { min-width: 6.5rem; min-height: 2.6rem; font-size: 1.05rem; }

.record { width: 7.2rem; min-height: 2.6rem; }
.record[aria-pressed="true"] { background: #a82e14; color: white; }
.lamp { flex: none; width: 0.7rem; height: 0.7rem; border-radius: 50%; background: #ff6a45; }
[aria-pressed="true"] .lamp { background: white; }

.practice { min-height: 2.6rem; }
.practice[aria-expanded="true"] { box-shadow: inset 0 0 0 2px var(--lamp); color: var(--lamp); }

.tempo { gap: 0.5rem; font-variant-numeric: tabular-nums; white-space: nowrap; }
.tempo :global(input) { width: 5.5rem; }
.tempo span { width: 3.6rem; }

.hearing [aria-pressed="false"] { color: var(--muted-foreground); }

.tools { flex-wrap: wrap; justify-content: center; margin-left: auto; }
.pattern-tools, .page-tools { gap: 0; }
.pattern-tools .ghost { padding-inline: 0.5rem; }

@media (width < 640px) {
  .toolbar { justify-content: center; gap: 0.5rem 0.4rem; }
  .group:first-child { flex-basis: 100%; }
  .play, .record, .practice { flex: 1 1 0; min-width: 0; padding-inline: 0.3rem; }
  .tempo { flex: 1 0 9rem; gap: 0.3rem; }
  .tempo :global(input) { flex: 1; width: 3.5rem; }
  .hearing { gap: 0.2rem; }
  .tools { flex-basis: 100%; gap: 0.2rem 0.75rem; }
  .pattern-tools, .page-tools { flex-grow: 1; justify-content: space-around; }
}
