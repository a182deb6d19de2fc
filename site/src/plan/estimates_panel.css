aside { display: grid; gap: .7rem }
h2, p { margin: 0 }
p { color: var(--muted-foreground); font-size: .9rem }

@media (min-height: 46rem) {
  aside { position: sticky; top: 1rem }
}

@media print {
  aside { display: none }
}
