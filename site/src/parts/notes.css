.caution {
  display: flex;
  gap: .4rem;
  margin-block: .2rem;
  padding: .35rem .55rem;
  border-radius: .4rem;
  background: var(--amber-wash);
  color: var(--amber);
  font: .85rem/1.35 var(--font-sans);
}

.caution :global(svg) { flex: none; margin-top: .1rem; }
