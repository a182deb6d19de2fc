@import "stet/look";

@palette { color: #8a2f72 }

:root {
  --font-size: 16px;
  --font-heading: "Iowan Old Style", "Palatino Linotype", Palatino, Georgia, "Liberation Serif", serif;
  --radius: .75rem;
  --paper: light-dark(#fffdf8, #1f1b1d);
  --problem: light-dark(#b3261e, #ffb4ab);
  scroll-padding-bottom: 5rem;
}

h1 { font-size: clamp(1.6rem, 4vw, 2.15rem); line-height: 1.12; outline: none }
h2 { color: var(--primary-text); font-size: 1.5rem }
h1, h2 { font-family: var(--font-heading); letter-spacing: 0 }

.sheet {
  padding: clamp(1rem, 3vw, 1.5rem) clamp(1rem, 3vw, 1.8rem);
  border-radius: 1.5rem;
  background: var(--paper);
  box-shadow: 0 4px 0 var(--deep-tint);
}

.problem { display: block; color: var(--problem); font-weight: 600; outline: none }
.slider > span { display: flex; width: 100%; justify-content: space-between; gap: .6rem }
.slider strong { color: var(--primary-text); white-space: nowrap }
.pair { display: grid; grid-template-columns: repeat(auto-fit, minmax(12rem, 1fr)); gap: 1rem }

/* Each fruit has a palette for the controls, and two colors for the drawings. */
.fruit-plum { --skin: #93397c; --jam: #8c1f4f; @palette { color: #8a2f72 } }
.fruit-damson { --skin: #54489c; --jam: #58194a; @palette { color: #4b3d94 } }
.fruit-apricot { --skin: #f7a24b; --jam: #ef8f22; @palette { color: #c4601a } }
.fruit-cherry { --skin: #c01a38; --jam: #8f0f2a; @palette { color: #a8122f } }
.fruit-gooseberry { --skin: #a6c653; --jam: #c2a344; @palette { color: #587d1e } }
.fruit-strawberry { --skin: #ea3b45; --jam: #cc2233; @palette { color: #cf2435 } }
.fruit-raspberry { --skin: #e03a72; --jam: #be1a4b; @palette { color: #c21e5c } }
.fruit-blackberry { --skin: #573573; --jam: #4f1848; @palette { color: #59307a } }
.fruit-redcurrant { --skin: #e62e2a; --jam: #cf1730; @palette { color: #c81e1e } }
.fruit-blackcurrant { --skin: #423a68; --jam: #45143f; @palette { color: #403a70 } }
.fruit-apple { --skin: #86bf4a; --jam: #e8ab55; @palette { color: #3f7d2c } }
.fruit-quince { --skin: #e8c23f; --jam: #dd6a45; @palette { color: #96700a } }
.fruit-orange { --skin: #f78a1d; --jam: #e67c12; @palette { color: #c9540a } }
.fruit-lemon { --skin: #f7da3a; --jam: #f0c432; @palette { color: #8a7400 } }
.fruit-lime { --skin: #63b53e; --jam: #b4bf3c; @palette { color: #2f7d32 } }

/* The materials that the drawings are made of. */
.drawing { --line: light-dark(#5b4a4d, #a3969a); stroke-linecap: round; stroke-linejoin: round }
.drawing :is(.china, .steel, .enamel, .glass, .wire) { stroke: var(--line); stroke-width: 2.5 }
.drawing.jar { flex: none; height: auto }
.drawing .china { fill: #fffefb }
.drawing .steel { fill: #cfd3d8 }
.drawing .enamel { fill: var(--skin) }
.drawing .glass { fill: light-dark(#fffc, #fff3) }
.drawing .wire { fill: none }
.drawing .jam { fill: var(--jam) }
.drawing .shadow { fill: var(--deep-tint) }
.drawing text { fill: #3b2f31; font-size: 13px; font-weight: 700; text-anchor: middle }
.drawing text.large { font-size: 21px }
.drawing .dropped { animation: drop .3s ease-in }

@keyframes drop { from { translate: 0 -24px } }

@media print {
  nav { display: none }
  .sheet { padding: .5rem 0; background: none; box-shadow: none; print-color-adjust: exact }
}

@media (prefers-reduced-motion: reduce) {
  * { animation: none !important; transition: none !important }
}
