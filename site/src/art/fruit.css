path { stroke-linecap: round; stroke-linejoin: round }
.skin { fill: var(--skin); stroke-width: 1.5 }
.skin, .crease { stroke: color-mix(in oklab, var(--skin), black 28%) }
.crease { fill: none; stroke-width: 2 }
.shine { fill: none; stroke: #fff9; stroke-width: 3 }
.vein { fill: none; stroke: #fff8; stroke-width: 1.5 }
.stem { fill: none; stroke: #7a5a33; stroke-width: 2.5 }
.leaf { fill: #5c9e4b; stroke: #3c7432; stroke-width: 1.2 }
.seed { fill: #ffe9a3 }
