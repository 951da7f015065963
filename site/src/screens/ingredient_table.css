section { display: grid; grid-template-columns: minmax(0, 1fr); gap: 1.25rem; margin-top: 1.5rem; }
.lead { max-width: 44rem; }
strong { font-weight: 600; }
small { display: block; max-width: 24rem; color: var(--muted-foreground); font-size: .8rem; white-space: normal; }
.words { white-space: normal; }
.sheet-of-paper { grid-template-columns: minmax(0, 1fr); overflow-wrap: normal; }
