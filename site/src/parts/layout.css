.masthead, main, footer {
  width: min(100% - 2rem, 68rem);
  margin-inline: auto;
}

.masthead {
  display: flex;
  align-items: center;
  justify-content: space-between;
  gap: 1rem;
  padding-block: 1.1rem;
}

.masthead a {
  display: inline-flex;
  align-items: center;
  gap: .5rem;
  color: var(--foreground);
  text-decoration: none;
}

.name { font: 700 1.15rem var(--font-heading); }
.name :global(svg) { color: var(--primary-text); }

.table-link { font-size: .92rem; }
.table-link:hover { color: var(--primary-text); }

main { min-height: calc(100dvh - 12rem); }

footer {
  margin-top: 3rem;
  padding-block: 1.25rem 2rem;
  border-top: 1px solid var(--border);
  color: var(--muted-foreground);
  font-size: .85rem;
}

@media print {
  .masthead, footer { display: none; }
  main { width: auto; min-height: 0; }
}
