@import "stet/look";

@palette { color: #b4451f; gray: warm }

:root {
  --font-heading: "Iowan Old Style", "Palatino Linotype", Palatino, Georgia, "Liberation Serif", serif;
  --font-size: 1rem;
  --radius: .7rem;

  --table: light-dark(#faf4e8, #1b1714);
  --background: light-dark(#fffefb, #26211d);
  --paper: var(--background);
  --herb: light-dark(#2c6a3a, #93d3a0);
  --herb-wash: light-dark(#e7f2e2, #243426);
  --amber: light-dark(#805300, #f0c36a);
  --amber-wash: light-dark(#fcefcd, #3b2f17);
  --water: light-dark(#2f6f9f, #86bde6);
  --water-wash: light-dark(#e6f0f7, #1f2f3b);
  --paprika-wash: light-dark(#fbe7de, #41261c);
  --ruling: light-dark(#d5e3ee, #39434b);
  --plank: light-dark(#c79a62, #6b4d2c);
  --glass: light-dark(#e3eeee, #a9b8b8);
  --outline: light-dark(#4a3626, #0f0c0a);
  --lifted: 0 1px 2px #3a200d14, 0 10px 28px -10px #3a200d40;
}

body { background: var(--table); }
h1, h2, h3, p { margin: 0; }
h1, h2, h3 { font-family: var(--font-heading); }
h1 { font-size: clamp(1.6rem, 3vw, 2.1rem); line-height: 1.15; }
h2 { font-size: 1.35rem; }

/* A heading takes the focus so that a screen reader says it, and isn't a control. */
h1:focus-visible { outline: none; }

.large { min-height: 3rem; padding-inline: 1.4rem; font-size: 1.05rem; }

/* Each step has its main work on the left, and a sheet of notes on the right. */
.spread {
  display: grid;
  grid-template-columns: minmax(0, 7fr) minmax(0, 5fr);
  align-items: start;
  gap: 2rem 3rem;
}

.sheet-of-paper {
  display: grid;
  gap: 1rem;
  padding: clamp(1rem, 3vw, 1.5rem);
  border: 1px solid var(--border);
  border-radius: var(--radius);
  background: var(--paper);
  overflow-wrap: anywhere;
}

.question { display: grid; justify-items: start; gap: .75rem; overflow-wrap: anywhere; }
.eyebrow { color: var(--primary-text); font-weight: 600; }
.lead { color: var(--muted-foreground); font-size: 1.1rem; }

@media (prefers-reduced-motion: no-preference) {
  .question { animation: arrive .25s ease-out; }
}

@keyframes arrive {
  from { opacity: .3; translate: 0 .5rem; }
}

.bare { margin: 0; padding: 0; list-style: none; }
:where(.bare > li) { margin: 0; }

@media (width < 52rem) {
  .spread { grid-template-columns: minmax(0, 1fr); }
}

@media print {
  body { background: none; }
}

dialog h2 { margin-bottom: 1rem; overflow-wrap: anywhere; }
