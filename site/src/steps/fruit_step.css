.tiles { display: grid; grid-template-columns: repeat(5, minmax(0, 1fr)); gap: .7rem }

.tile {
  position: relative;
  display: grid;
  justify-items: center;
  align-content: start;
  gap: 0;
  padding: .7rem .2rem .55rem;
  border: 2px solid transparent;
  border-radius: 1.1rem;
  background: color-mix(in oklab, var(--skin) 13%, var(--paper));
  text-align: center;
  cursor: pointer;
}

.tile input { position: absolute; inset: 0; z-index: 1; width: 100%; height: 100%; margin: 0; opacity: 0; cursor: inherit }
.tile :global(svg) { width: 3.6rem; height: 3.6rem; margin-bottom: .2rem; transition: transform .2s }
.tile:is(:hover, :has(:checked)) :global(svg) { transform: scale(1.12) rotate(-7deg) }
.tile:has(:checked) { border-color: var(--primary-text); background: color-mix(in oklab, var(--skin) 26%, var(--paper)) }
.tile:has(:focus-visible) { outline: 2px solid var(--primary-text); outline-offset: 2px }

@media (max-width: 44rem) {
  .tiles { grid-template-columns: repeat(3, minmax(0, 1fr)); gap: .4rem }
  .tile strong { font-size: .8rem }
  .tile small { font-size: .7rem }
}
