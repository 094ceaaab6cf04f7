.toolbar, .group, .tempo { display: flex; align-items: center; }
.toolbar { flex-wrap: wrap; gap: 0.6rem 1rem; }
.group { gap: 0.35rem; }
.play { min-width: 6.5rem; min-height: 2.6rem; font-size: 1.05rem; }

.tempo { gap: 0.5rem; font-variant-numeric: tabular-nums; white-space: nowrap; }
.tempo input { width: 6.5rem; }
.tempo span { width: 3.6rem; }

.hearing [aria-pressed="false"] { color: var(--muted-foreground); }
