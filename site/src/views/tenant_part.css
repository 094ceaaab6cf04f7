.tenant-part { padding-bottom: 0.5rem; }
.cell { height: 2.1rem; }

/* The player has accented these steps, so the tenant keeps off them. */
.barred {
  background: repeating-linear-gradient(135deg, rgb(232 104 72 / 0.26) 0 2px, transparent 2px 7px);
}

.knock { color: var(--figure); }
