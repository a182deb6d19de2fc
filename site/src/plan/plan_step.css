.plan {
  --ice: light-dark(#e2f2fb, #17313f);
  --ice-text: light-dark(#17618a, #93d1f3);
  display: grid;
  grid-template-columns: minmax(0, 1fr) 20rem;
  align-items: start;
  gap: 1.1rem;
}

.overview { display: grid; gap: .9rem }
.cards { display: grid; grid-template-columns: minmax(0, 1fr); gap: 1.1rem }
.small-print { grid-column: 1 / -1; max-width: 44rem; margin: 0 auto; color: var(--muted-foreground); font-size: .9rem; text-align: center }
.more { display: grid; justify-items: start; gap: .7rem }

.bar { height: 1.1rem; overflow: hidden; border-radius: 1rem; background: #a5d5f0 }
.bar div { height: 100%; background: var(--skin); transition: width .2s }

.tally { display: flex; gap: 0; margin: 0; font-size: clamp(1.05rem, 4.4vw, 1.7rem) }
.tally div { position: relative; display: flex; flex: 1; flex-direction: column-reverse; text-align: center }
.tally dt { color: var(--muted-foreground); font-size: .9rem }
.tally dd { margin: 0; font-weight: 700; white-space: nowrap }
.tally div::before { position: absolute; top: 0; left: -.3em; color: var(--muted-foreground) }
.aside::before { content: "+" }
.total::before { content: "=" }
.used dd { color: var(--primary-text) }
.aside dd { color: var(--ice-text) }

.note { display: flex; flex-wrap: wrap; align-items: center; gap: .6rem .9rem; padding: .8rem 1rem; border-radius: 1rem; background: var(--tint) }
.note > :global(svg) { flex: none; width: 1.8rem; height: 1.8rem }
.note p { display: grid; flex: 1 1 12rem; margin: 0 }
.note strong { font-size: 1.1rem }
.freezer { background: var(--ice) }
.freezer strong, .freezer > :global(svg) { color: var(--ice-text) }

@media print, (max-width: 54rem) {
  .plan { grid-template-columns: minmax(0, 1fr) }
}
