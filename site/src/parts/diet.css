fieldset {
  display: flex;
  flex-flow: row wrap;
  gap: .45rem;
  margin: 0;
  padding: 0;
  border: 0;
}

legend { margin-bottom: .55rem; padding: 0; font-weight: 600; }

label {
  position: relative;
  display: inline-flex;
  align-items: center;
  gap: .35rem;
  margin: 0;
  padding: .4rem .85rem;
  border: 1px solid var(--input);
  border-radius: 2rem;
  background: var(--paper);
  font-weight: 500;
}

label:hover { border-color: var(--primary); }
label:has(:focus-visible) { outline: 2px solid var(--ring); outline-offset: 2px; }
label.on { border-color: var(--primary); background: var(--primary); color: var(--primary-foreground); }

input { position: absolute; inset: 0; width: 100%; height: 100%; margin: 0; opacity: 0; cursor: pointer; }
