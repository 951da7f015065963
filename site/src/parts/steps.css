nav { display: flex; gap: .5rem; margin-block: .25rem 2rem; }

nav a {
  display: flex;
  flex: 1;
  align-items: center;
  gap: .5rem;
  padding-block: .6rem;
  border-top: 3px solid var(--border);
  border-radius: 0;
  color: var(--muted-foreground);
  font-size: .92rem;
  text-decoration: none;
  white-space: nowrap;
}

nav a:hover { color: var(--foreground); }
nav .past, nav [aria-current] { border-color: var(--primary); }
nav [aria-current] { color: var(--foreground); font-weight: 600; }
b { color: var(--primary-text); font-family: var(--font-heading); }

@media (width < 40rem) {
  nav [aria-current] { flex: 4; }
  nav a:not([aria-current]) span { display: none; }
}

@media print {
  nav { display: none; }
}
