.boil { display: grid; grid-template-columns: minmax(5.5rem, 1fr) 2.6fr; align-items: center; gap: .7rem clamp(.7rem, 3vw, 1.8rem); break-inside: avoid }
header, .hint, .shallow, .jars { grid-column: 1 / -1 }
header { display: flex; flex-wrap: wrap; align-items: baseline; gap: 0 .7rem }
header label { margin-inline-start: auto }
h2, p, figure, dl, dd { margin: 0 }
.share, .hint, figcaption { color: var(--muted-foreground); font-size: .9rem }
.pan :global(svg) { width: 100%; height: auto }
.pan figcaption { margin: 0; text-align: center }

.state { padding: 0 .6rem; border: 2px dashed var(--deep-tint); border-radius: 1rem; color: var(--muted-foreground); font-size: .9rem; font-weight: 700; white-space: nowrap }
.state > :global(svg) { margin-inline-end: .25rem; vertical-align: -.15em }

/* A done card has a frame and a solid badge, which need no color to be seen on paper. */
.boil.done { background: var(--tint); box-shadow: none; outline: 2px solid var(--primary-text); outline-offset: -2px }
.done .state { border: 2px solid var(--primary-text); background: var(--primary-text); color: var(--paper) }

/* Once a boil is done, the stove goes off. */
.done .pan :global(:is(.flame, .foam, .bubble, .level)) { display: none }
.done dl { color: var(--muted-foreground) }

dl { display: block }
dl div { display: flex; justify-content: space-between; align-items: baseline; gap: .5rem; padding-block: .3rem; border-bottom: 2px dotted var(--deep-tint) }
dt { color: inherit; font-size: 1rem }
dd { font-size: 1.25rem; font-weight: 700; white-space: nowrap }

.shallow { display: flex; align-items: center; gap: .7rem; padding: .6rem .9rem; border-radius: 1rem; background: light-dark(#fdeecb, #3d2f12); color: light-dark(#6b4300, #f7d68a) }
.shallow > :global(svg) { flex: none; width: 1.4rem; height: 1.4rem }

.jars > div { display: flex; flex-wrap: wrap; align-items: end; gap: .5em .35em; padding-inline: .5rem; border-bottom: 6px solid #cfa675; border-radius: 0 0 4px 4px; font-size: 1.3rem }

@media print {
  .boil.done { padding: .5rem 1rem; background: none }
  header input:disabled { opacity: 1 }
}

@media (max-width: 44rem) {
  .share { order: 1; width: 100% }
  .jars > div { font-size: .85rem }
}
