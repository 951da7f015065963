h3 { font-size: 1rem; }

li { padding: .25rem .6rem; border-radius: .45rem; }
li + li { margin-top: .2rem; }
.avoided { padding-bottom: .45rem; background: var(--paprika-wash); }
.avoided .text { font-weight: 600; }

.line { display: flex; align-items: center; justify-content: space-between; gap: .5rem; }
.line button { flex: none; max-width: 50%; margin-right: -.4rem; color: var(--muted-foreground); font-weight: 400; }
.line button span { overflow: hidden; text-overflow: ellipsis; white-space: nowrap; }
.line button :global(svg) { width: .8rem; height: .8rem; }

.why { display: block; color: var(--primary-text); }

[role=combobox] { width: 100%; margin: 0; }
[role=status] { min-height: 1lh; margin-block: .35rem; font-size: .9rem; }

[role=listbox] {
  height: 16rem;
  padding: .25rem;
  overflow: auto;
  border: 1px solid var(--border);
  border-radius: var(--radius);
}

[role=option] { padding: .4rem .6rem; border-radius: .45rem; cursor: pointer; }
[role=option]:hover { text-decoration: underline; }
