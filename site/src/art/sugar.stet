import ../rules/amounts

const most_bags = 6

// Her sugar in bags of a kilo. The last bag has whatever is left, however much that is.
pub view SugarBags(grams: Int) {
  live count = min(most_bags, grams.ceil_div(1000))

  <svg class="drawing" viewBox="0 0 300 260" aria-hidden="true">
    <ellipse class="shadow" cx="150" cy="246" rx="145" ry="9"/>
    if @count == 0 {
      <path class="wire" d="M110 244 V152 L118 136 H182 L190 152 V244Z" stroke-dasharray="5 8"/>
    }
    for index in 0..@count {
      row = index / 3
      in_row = min(3, @count - row * 3)
      <g transform="translate({194 - in_row * 44 + index % 3 * 88} {244 - row * 110})">
        <Bag grams={if index == @count - 1 { grams - index * 1000 } else { 1000 }}/>
      </g>
    }
  </svg>
}

view Bag(grams: Int) {
  top = -56 - min(grams, 1000) * 36 / 1000

  <g class="dropped">
    <path class="china" d="M-40 0 V{top} l8 -16 h64 l8 16 V0Z"/>
    <path class="enamel" d="M-40 {top} l8 -16 h64 l8 16Z"/>
    <rect class="enamel" x="-40" y="-12" width="80" height="12"/>
    <text y={top / 2}>{amounts.weight(grams)}</text>
  </g>
}
