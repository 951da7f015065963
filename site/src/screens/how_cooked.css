.choices {
  display: grid;
  grid-template-columns: repeat(auto-fill, minmax(min(100%, 16rem), 1fr));
  gap: .65rem;
  width: 100%;
  margin-top: .5rem;
}

.choice {
  display: flex;
  align-items: center;
  justify-content: start;
  gap: .8rem;
  padding: .75rem .9rem;
  border: 1px solid var(--border);
  border-radius: var(--radius);
  background: var(--paper);
  text-align: start;
}

.choice:hover { border-color: var(--primary); box-shadow: var(--lifted); }
.choice strong { display: block; font-weight: 600; }
.emoji { font-size: 1.7rem; line-height: 1; }
small { color: var(--muted-foreground); font-size: .85rem; }

.part, .finding { display: flex; flex-wrap: wrap; align-items: center; justify-content: space-between; gap: .3rem .5rem; }
.finding { padding-top: .8rem; border-top: 1px solid var(--border); }
.finding small, .finding :global(.chips) { flex-basis: 100%; }
.part h3 { font-size: 1.05rem; }

.answer { margin-inline: -.5rem; color: var(--muted-foreground); font-weight: 400; }
.answer :global(svg) { width: .8rem; height: .8rem; }
