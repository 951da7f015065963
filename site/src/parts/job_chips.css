.chips { display: flex; flex-wrap: wrap; gap: .35rem; }

li {
  display: inline-flex;
  align-items: center;
  gap: .3rem;
  padding: .15rem .6rem;
  border-radius: 1rem;
  background: var(--amber-wash);
  color: var(--amber);
  font-size: .85rem;
  font-weight: 600;
}

li :global(svg) { width: .9rem; height: .9rem; }
