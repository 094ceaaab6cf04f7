.replies { order: 2; margin-top: 0.6rem; }
h2 { margin: 0; color: var(--cream); font-size: 1.5rem; }
p { margin: 0.2rem 0 0; color: #c4b096; }

ul {
  display: grid;
  grid-template-columns: repeat(auto-fill, minmax(min(18rem, 100%), 1fr));
  gap: 0.9rem;
  margin: 1rem 0 0;
  padding: 0;
  list-style: none;
}

.reply {
  display: grid;
  gap: 0.6rem;
  margin: 0;
  padding: 0.8rem 0.9rem 0.9rem;
  border-top: 3px solid var(--figure);
  border-radius: 8px;
  background: #2a1d17;
  transition: background-color 200ms;
}

.reply.lit { background: #3d2a1f; }
h3 { margin: 0; color: var(--figure); font-size: 1.25rem; }
.meaning { margin-top: -0.5rem; font-size: 0.82rem; }

.syllables { display: flex; margin-top: 0.15rem; padding: 0.2rem; border-radius: 6px; background: var(--inside); }
.syllable { display: grid; flex: 0 1 2.8rem; justify-items: center; padding-inline: 2px; }
.count { color: #a8947c; font-size: 0.7rem; }
.said { color: var(--cream); font: italic 1rem/1.3 var(--font-heading); }
.said.tenant { color: var(--figure); }
.said.accented { font-weight: 700; }

button[aria-pressed="true"] { background: var(--figure); color: var(--inside); }
