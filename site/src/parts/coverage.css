h3 { display: flex; justify-content: space-between; gap: .5rem; margin-bottom: .35rem; font: 600 .95rem var(--font-sans); }
small { color: var(--muted-foreground); font-weight: 400; }

.job {
  display: flex;
  justify-content: space-between;
  gap: 1rem;
  margin-top: .2rem;
  padding: .15rem .55rem;
  border: 1px dashed var(--border);
  border-radius: .4rem;
  color: var(--muted-foreground);
  font-size: .88rem;
  transition: background .4s, color .4s;
}

.job span { display: inline-flex; align-items: center; gap: .4rem; text-align: end; }
.job span:first-child { flex: none; font-weight: 600; }
.job :global(svg) { flex: none; width: .9rem; height: .9rem; }

.done { border-color: transparent; background: var(--herb-wash); color: var(--herb); }
.lost { border-color: transparent; background: var(--paprika-wash); color: var(--primary-text); }
