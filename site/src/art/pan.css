.inside { fill: light-dark(#eef0f2, #fff2) }
.foam { fill: color-mix(in oklab, var(--jam) 45%, #fff0ee) }
.bubble { fill: color-mix(in oklab, var(--jam) 25%, #fff); stroke: color-mix(in oklab, var(--jam) 60%, #fff); stroke-width: 1.5 }
.flame { fill: #f7a23b }
.bubble, .flame { transform-box: fill-box; transform-origin: bottom; animation: swell .8s ease-in-out infinite alternate }

@keyframes swell { to { scale: .65 } }
