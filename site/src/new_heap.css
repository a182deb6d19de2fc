.locked { display: flex; flex-wrap: wrap; align-items: center; gap: .6rem; padding: .7rem .9rem; border-radius: 1rem; background: var(--tint) }
.locked > :global(svg) { flex: none; color: var(--primary-text) }
.locked p { flex: 1 1 12rem; margin: 0 }

button { border: 1px solid var(--primary-text); background: var(--paper) }

@media print {
  button { display: none }
}
