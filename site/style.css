@import "stet/look";
@import "./practice_layout.css";

@palette { color: #f0b254; gray: warm }

:root {
  --font-heading: "Iowan Old Style", "Palatino Linotype", Palatino, Georgia, "Liberation Serif", serif;
  --ink: #38200d;
  --accent-ink: #9c2a12;
  --inside: #120c09;
  --lamp: #ffd489;
  --cream: #f8ead2;
}

main.dark {
  --secondary: #3d2a1f;
  --muted: #33231b;
  --accent: #4a3425;
  --card: #2a1d17;
  --popover: #2a1d17;
}

html { background: #1e1512; }
body { background: radial-gradient(44rem 22rem at 50% 10rem, #452a18, transparent) no-repeat; }

main {
  display: grid;
  grid-template-columns: minmax(0, 1fr);
  gap: 1rem;
  max-width: 80rem;
  margin-inline: auto;
  padding: 0.75rem clamp(0.6rem, 2.5vw, 2rem) 3rem;
  background: none;
}

h2, h3 { font-family: var(--font-heading); }

.toasts {
  --toasts-inset: auto 0 0.5rem 0;
  width: min(40rem, 100vw - 1rem);
  max-width: none;
  margin-inline: auto;
}

/* Each figure has a color, which its answers share. */
.color-0 { --figure: #ffc766; }
.color-1 { --figure: #6fd6c8; }
.color-2 { --figure: #ff94a4; }
.color-3 { --figure: #a9b4ff; }
.color-4 { --figure: #bfe07a; }
.color-5 { --figure: #e5a6f2; }
