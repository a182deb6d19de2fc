ol { display: grid; grid-template-columns: repeat(7, minmax(0, 1fr)); gap: 0; margin: 0 0 .5rem; color: var(--foreground); padding: 0; list-style: none }
li { position: relative; display: block; margin: 0 }
li::before { content: none; margin: 0 }

/* The line that leads on to the next step. */
li:not(:last-child)::before {
  content: "";
  position: absolute;
  top: .95rem;
  left: calc(50% + 1.4rem);
  width: calc(100% - 2.8rem);
  border-top: 3px dotted var(--deep-tint);
}

li.done::before { border-top: 3px solid var(--skin) }
button { display: grid; justify-items: center; align-content: start; gap: 0; width: 100%; min-height: 4.6rem; text-align: center; line-height: 1.25 }
button:disabled { opacity: 1; color: var(--muted-foreground) }
strong { margin-top: .3rem; font-size: .9rem }
small { color: var(--muted-foreground); font-size: .8rem }
.dot { display: grid; place-items: center; width: 2rem; height: 2rem; border: 2px solid var(--deep-tint); border-radius: 50%; background: var(--paper); font-weight: 700 }
button:enabled .dot { border-color: var(--skin); color: var(--primary-text) }
button[aria-current] .dot { border-color: var(--primary); background: var(--primary); color: var(--primary-foreground); box-shadow: 0 0 0 4px var(--deep-tint) }

@media (max-width: 44rem) {
  button { min-height: 3.4rem }
  strong { font-size: .78rem }
  small { display: none }
}
