.correction { grid-column: 1 / -1; display: flex; flex-flow: row wrap; align-items: center; gap: .5rem 1rem; max-width: none }
p, .problem { width: 100%; margin: 0 }
p { font-weight: 700 }
label { display: flex; align-items: center; gap: .4rem; width: auto; white-space: nowrap }
input { width: 3.6rem; font-weight: 700; text-align: center }
button { border: 1px solid var(--primary-text); background: var(--paper) }

@media print {
  .correction { display: none }
}
