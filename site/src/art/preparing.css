.shred { fill: none; stroke: color-mix(in oklab, var(--jam), #5a2500 40%); transition: stroke-width .2s }
.drip { animation: drip 1.6s ease-in infinite }

@keyframes drip {
  50% { translate: 0 14px }
  to { translate: 0 130px }
}
