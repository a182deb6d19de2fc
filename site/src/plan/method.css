.method { break-inside: avoid }
ol { display: grid; gap: .35rem; margin: .5rem 0 0; padding-inline-start: 1.4rem }
li { margin: 0 }
li::marker { color: var(--primary-text); font-weight: 700 }
