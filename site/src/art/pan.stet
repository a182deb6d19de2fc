// The inside of the pan runs from `floor` up to the rim, which is `depth` units above it.
const floor = 180
const depth = 160

const bubbles = [(66, 7), (92, 10), (121, 6), (148, 11), (177, 7), (205, 9), (233, 6)]

// A pan seen from the side. It's filled to `volume`, and the foam has climbed to twice that.
pub view PanPicture(volume: Int, capacity: Int, has_labels: Bool = false) {
  live height = depth * volume / capacity
  live percent = 100 * volume / capacity
  live foam_top = floor - 2 * @height

  <svg class="drawing" viewBox="0 0 300 222" role="img" aria-label="The pan, {@percent}% full">
    for x in [90, 120, 150, 180, 210] {
      <path
        class="flame"
        d="M{x} 186 q15 22 0 24 q-15 -2 0 -24Z"
        style.animation-delay="{-x * 7}ms"
      />
    }
    <path class="wire" d="M66 215 H234"/>
    <path class="steel" d="M46 38 H18 a7 7 0 0 0 0 14 H46 M254 38 H282 a7 7 0 0 1 0 14 H254"/>
    <rect class="inside" x="50" y={floor - depth} width="200" height={depth}/>
    <rect class="foam" x="50" y={@foam_top} width="200" height={2 * @height}/>
    for (x, radius) in bubbles key x {
      <circle
        class="bubble"
        cx={x}
        cy={@foam_top + radius / 2 + @height * (x % 3) / 4}
        r={radius}
        style.animation-delay="{-x * 23}ms"
      />
    }
    <rect class="jam level" x="50" y={floor - @height} width="200" height={@height}/>
    <path
      class="steel"
      d="M42 20 h9 V168 q0 12 12 12 H237 q12 0 12 -12 V20 h9 V168 q0 20 -20 20 H62 q-20 0 -20 -20Z"
    />
    if has_labels {
      <Tag y={floor - @height / 2} text="starts at {@percent}%"/>
      <Tag y={floor - @height * 3 / 2} text="may climb to {2 * @percent}%"/>
    }
  </svg>
}

view Tag(y: Int, text: Str) {
  <rect x="84" y={y - 11} width="132" height="22" rx="11" fill="#fffe"/>
  <text x="150" y={y + 4}>{text}</text>
}
