.recipe { padding: clamp(1rem, 4vw, 2.25rem); box-shadow: var(--lifted); }

header { padding-bottom: .9rem; border-bottom: 3px double var(--primary); }
header p { margin-top: .3rem; color: var(--primary-text); font: italic 1.05rem var(--font-heading); }
h2 { margin-top: .5rem; font-size: 1.15rem; }

.ingredient {
  display: flex;
  flex-wrap: wrap;
  align-items: baseline;
  justify-content: space-between;
  gap: .1rem 1rem;
  padding: .45rem .7rem;
  border-bottom: 1px solid var(--ruling);
  border-left: 3px solid transparent;
  break-inside: avoid;
}

.entry { font: 1.1rem/1.5 var(--font-heading); }
.was, .tip, .note { color: var(--muted-foreground); font-size: .85rem; }
.correction, .label-note { color: var(--primary-text); font-size: .9rem; font-weight: 600; }
.tip, .correction, .label-note, .ingredient :global(.caution) { flex-basis: 100%; }

.is-replaced { border-left-color: var(--herb); background: var(--herb-wash); }
.is-adjusted, .is-added { border-left-color: var(--water); background: var(--water-wash); }
.is-left_out { border-left-color: var(--primary); background: var(--paprika-wash); }

.preparation { font: 1.1rem/1.55 var(--font-heading); break-inside: avoid; }
.method { margin: 0; padding-left: 1.5rem; font: 1.1rem/1.55 var(--font-heading); }
.method li { margin-block: 0 .6rem; padding-left: .3rem; }
.method li::marker { color: var(--primary-text); font-weight: 700; }
mark { padding: 0 .2rem; border-radius: .25rem; background: var(--herb-wash); color: var(--herb); font-weight: 700; }
.forbidden { color: var(--primary-text); }

@media print {
  .recipe { padding: 0; border: 0; box-shadow: none; }
}
