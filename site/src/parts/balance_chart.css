.balance { display: grid; gap: .9rem; }
h3 { font-size: 1rem; }
figure { display: grid; gap: .2rem; margin: 0; }
figcaption { display: flex; gap: .6rem; margin: 0 0 .1rem; font-size: .9rem; text-align: start; }
figcaption strong { flex: none; color: var(--foreground); }
figcaption span { color: var(--muted-foreground); }

.is-liquid { --bar: var(--water); }
.is-fat { --bar: #d9a521; }

.bar { display: grid; grid-template-columns: 5.2rem 1fr 3.4rem; align-items: center; gap: .5rem; font-size: .85rem; }
.number { text-align: end; white-space: nowrap; }
.fill { height: .7rem; border-radius: .2rem; background: var(--bar); print-color-adjust: exact; }
.faint { color: var(--muted-foreground); }
.faint .fill { opacity: .4; }
