ul { margin: 0; padding: 0; list-style: none }
li { display: flex; align-items: center; gap: .4rem; margin: 0; padding-block: .25rem; border-bottom: 1px dashed var(--border) }
li > span { display: flex; flex: 1; flex-wrap: wrap; align-items: baseline; gap: 0 .6rem }
li small { color: var(--muted-foreground) }
li button { border-radius: 50% }
li input { width: 3.6rem; font-weight: 700; text-align: center }

.other { display: flex; flex-wrap: wrap; gap: .5rem }
.other .input { width: 11rem }
.other .problem { width: 100% }

.shelf { display: flex; flex-wrap: wrap; align-items: end; justify-content: center; gap: .7em .3em; font-size: .95rem }
.shelf p { width: 100%; margin: 0; color: var(--muted-foreground); font-size: 1rem; text-align: center }

/* On a phone the shelf is above the counters, which mustn't move under her thumb as it fills. */
@media (max-width: 44rem) {
  .shelf { align-content: center; height: 7rem; overflow: hidden; font-size: .42rem }
}
