figure { display: grid; gap: .8rem; margin: 0; }
figcaption { margin: .2rem 0 0; color: var(--muted-foreground); font: italic 1rem var(--font-heading); text-align: center; }

.example {
  display: grid;
  grid-template-columns: 1fr auto;
  gap: .4rem .75rem;
  padding: .9rem 1.1rem;
  border-radius: var(--radius);
  background: var(--paper);
  box-shadow: var(--lifted);
  rotate: -.8deg;
}

.example:nth-child(2) { rotate: .7deg; }
h2 { font-size: 1.15rem; }
em { color: var(--primary-text); }
p { font-size: .9rem; }

.jars { --jar-width: clamp(2.2rem, 5vw, 3.4rem); display: flex; grid-area: 1 / 2 / span 3; align-items: center; }
