section { margin-top: 2.75rem; }
h2 { margin-bottom: 1rem; }

.hero {
  display: grid;
  grid-template-columns: repeat(auto-fit, minmax(min(100%, 24rem), 1fr));
  align-items: center;
  gap: 2.5rem 4rem;
  margin-top: 1.5rem;
}

.pitch { display: grid; justify-items: start; gap: 1.4rem; }
.pitch p { color: var(--muted-foreground); font-size: 1.15rem; }
h1 { font-size: clamp(2.1rem, 4.4vw, 3rem); line-height: 1.08; }
h1 em { display: block; color: var(--primary-text); }

.tiles {
  display: grid;
  grid-template-columns: repeat(auto-fill, minmax(min(100%, 15rem), 1fr));
  gap: 1rem;
  margin: 0;
  padding: 0;
  outline: none;
}

.tile {
  position: relative;
  display: flex;
  align-items: center;
  justify-content: start;
  gap: .85rem;
  margin: 0;
  padding: 1rem;
  border: 1px solid var(--border);
  border-radius: var(--radius);
  background: var(--paper);
  text-align: start;
  transition: box-shadow .15s;
}

.tile:hover { box-shadow: var(--lifted); }
.tile strong { font: 700 1.05rem/1.25 var(--font-heading); overflow-wrap: anywhere; }
.emoji { font-size: 2rem; line-height: 1; }

.saved { justify-content: space-between; border-top: 3px solid var(--primary); }
.saved a { display: grid; gap: .2rem; color: inherit; text-decoration: none; }
.saved a::after { content: ""; position: absolute; inset: 0; }
.saved button { position: relative; flex: none; }
