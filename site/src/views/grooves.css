.earlier { display: grid; grid-template-columns: minmax(0, 1fr) 2.5rem; }
.earlier > :global(.delete) { justify-content: center; height: auto; }
.entry { display: grid; gap: 0.2rem; width: min(17rem, 100vw - 7rem); padding-block: 0.15rem; }
.confirm :global(.miniature) { margin-block: 0.75rem; }
