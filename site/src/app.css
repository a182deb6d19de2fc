.kitchen {
  --wall: light-dark(#fffdf8, #302a2d);
  --tint: color-mix(in oklab, var(--skin) 13%, var(--wall));
  --deep-tint: color-mix(in oklab, var(--skin) 28%, var(--wall));
  min-height: 100dvh;
  padding-bottom: 2rem;
  background: var(--tint);
  color: var(--foreground);
  transition: background-color .4s;
}

/* A strip of gingham, like the cloth on a jar's lid. */
.kitchen::before {
  --thread: color-mix(in srgb, var(--skin) 50%, transparent);
  content: "";
  display: block;
  height: 30px;
  background:
    repeating-linear-gradient(90deg, var(--thread) 0 10px, transparent 0 20px),
    repeating-linear-gradient(var(--thread) 0 10px, transparent 0 20px),
    var(--paper);
}

.masthead, main { width: min(66rem, 100% - 1.5rem); margin-inline: auto }
.masthead { display: flex; align-items: center; gap: .7rem; padding-block: .8rem }
.masthead > :global(svg) { flex: none; width: 2.9rem; height: 2.9rem }
.masthead p { display: grid; flex: 1; margin: 0 }
.masthead strong { color: var(--primary-text); font: italic 700 1.6rem/1.15 var(--font-heading) }
.masthead span { color: var(--muted-foreground); font-size: .9rem }

@media (max-width: 44rem) {
  .masthead strong { font-size: 1.3rem }
  .masthead span { display: none }
}

@media print {
  .kitchen { padding-bottom: 0; background: none }
  .masthead button { display: none }
}
