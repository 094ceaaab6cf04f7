.earlier { display: flex; align-items: center; }
.entry { display: grid; gap: 0.2rem; width: min(17rem, 100vw - 6.5rem); padding-block: 0.15rem; }
