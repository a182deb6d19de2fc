.question {
  display: grid;
  grid-template-columns: minmax(0, 3fr) minmax(0, 2fr);
  gap: 1.1rem 2.2rem;
  max-width: none;
  animation: arrive .25s ease-out;
}

@keyframes arrive { from { translate: 0 .5rem } }

.asking { display: grid; align-content: start; gap: 1.1rem }
.picture { display: grid; place-items: center; padding: 1rem; border-radius: 1.2rem; background: var(--tint) }
.picture > :global(svg) { width: 100%; height: auto; max-height: 21rem }
.picture:empty { display: none }
.question:has(.picture:empty) { grid-template-columns: minmax(0, 1fr) }

/* Next stays in reach, however short the window is. */
footer {
  position: sticky;
  bottom: 0;
  z-index: 2;
  grid-column: 1 / -1;
  display: flex;
  flex-direction: row;
  margin: -.6rem 0 -.7rem;
  padding: .6rem 0;
  border: 0;
  background: var(--paper);
}

footer button { flex: none; min-height: 2.9rem; padding-inline: 1.4rem; border-radius: 2rem; font-size: 1.05rem }
footer .primary { margin-inline-start: auto }

.amount { align-content: start }
.amount .input { max-width: 19rem }
.amount input { min-width: 0; height: 3rem; font-size: 1.4rem; font-weight: 700 }
.amount input:disabled { opacity: 1; color: var(--muted-foreground) }
.unit { color: var(--muted-foreground); white-space: nowrap }

fieldset { display: grid; gap: .4rem; min-width: 0; margin: 0; padding: 0; border: 0 }
legend { margin-bottom: .4rem; padding: 0; font-size: 1rem; font-weight: 700 }
.choices { display: grid; grid-template-columns: repeat(auto-fit, minmax(9.5rem, 1fr)); gap: .6rem }

.choice {
  display: grid;
  grid-template-columns: auto 1fr;
  align-content: start;
  align-items: center;
  gap: .1rem .55rem;
  width: auto;
  padding: .75rem .85rem;
  border: 2px solid var(--border);
  border-radius: 1rem;
  cursor: pointer;
}

.choice input { grid-area: 1 / 1; margin: 0 }
.choice strong { grid-area: 1 / 2 }
.choice small { grid-area: 2 / 2; margin: 0; padding: 0 }
.choice:has(:disabled) { cursor: default }
.choice:has(:enabled):hover { background: var(--tint) }
.choice:has(:checked) { border-color: var(--primary-text); background: var(--tint) }

.remark { display: flex; gap: .6rem; margin: 0; padding: .7rem .9rem; border-radius: 1rem; background: var(--tint) }
.remark :global(svg) { flex: none; margin-top: .2rem; color: var(--primary-text) }

@media (max-width: 44rem) {
  .question { grid-template-columns: minmax(0, 1fr) }
  .picture { order: -1; padding: .4rem }
  .picture > :global(svg) { max-height: 9.5rem }
}
