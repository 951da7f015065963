.fields { display: grid; gap: 1.25rem; }
textarea { min-height: 5rem; max-height: none; line-height: 1.6; }
input, textarea { background: var(--paper); }
.ingredients { min-height: 11rem; }
