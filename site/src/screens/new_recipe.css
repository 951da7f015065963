.margin { display: grid; gap: 2rem; overflow-wrap: anywhere; }
section { display: grid; gap: .8rem; break-inside: avoid; }

.unfinished, .loss { padding: .6rem .85rem; border-radius: .5rem; }
.unfinished { margin-bottom: 1.5rem; background: var(--amber-wash); }
.loss { background: var(--paprika-wash); font-size: .92rem; }
.loss strong { display: block; color: var(--primary-text); }

.actions { margin-top: 1.25rem; }

.differences { margin: 0; padding-left: 1.1rem; }
.differences li { margin-block: 0 .4rem; }
.differences li::marker { color: var(--primary-text); }

@media print {
  .unfinished, .actions { display: none; }
}
