.counter { display: grid; gap: 2rem; }

/* The card doesn't shrink after the last question, or one click too many would land on the shelves. */
.asking { align-content: start; min-height: 21rem; box-shadow: var(--lifted); }
.finished { align-content: center; min-height: 15.5rem; }

/* The height is reserved so that Yes and No don't move under the pointer. */
.offer {
  --jar-width: clamp(4rem, 12vw, 7.5rem);
  grid-template-columns: auto 1fr;
  align-content: center;
  gap: .5rem 1.5rem;
  min-height: 11.5rem;
}

.offer :global(svg) { grid-row: span 2; align-self: center; }
.offer h1 { align-self: end; }
.offer.reading { grid-template-columns: 1fr; }

.answers { display: grid; grid-template-columns: 1fr 1fr; gap: .75rem; }
.undo { display: inline-flex; align-items: center; justify-self: start; gap: .35rem; font-size: .9rem; }

header { display: flex; align-items: center; justify-content: space-between; }
.muted { margin-block: .2rem .5rem; font-size: .9rem; }

.label-answer {
  display: flex;
  align-items: center;
  justify-content: space-between;
  gap: 1rem;
  padding-block: .5rem;
  border-top: 1px solid var(--border);
  font-size: .9rem;
  overflow-wrap: anywhere;
}

.label-answer strong { display: block; font-size: 1rem; }
.label-answer button { flex: none; }

/* A plank is drawn across each row, just under the jars. */
.shelves {
  display: grid;
  grid-template-columns: repeat(auto-fill, minmax(5.4rem, 1fr));
  grid-auto-rows: 8rem;
  background: linear-gradient(transparent 4.25rem, var(--plank) 0 4.7rem, transparent 0) 0 0 / 100% 8rem;
}

.shelves button {
  display: flex;
  flex-direction: column;
  align-items: center;
  justify-content: start;
  gap: .7rem;
  padding: .5rem .2rem 0;
  background: none;
  font-size: .8rem;
  line-height: 1.15;
  text-align: center;
}

.shelves button:hover span { color: var(--primary-text); }
.out { color: var(--muted-foreground); }
.out span { text-decoration: line-through; }
.out :global(svg) { opacity: .2; filter: grayscale(1); }

@media (width < 40rem) {
  .offer { min-height: 15rem; column-gap: 1rem; }
  .offer .lead { font-size: 1rem; }
}
