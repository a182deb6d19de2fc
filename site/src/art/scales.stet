import ../rules/amounts
import ../rules/fruits { Fruit }
import ./fruit { FruitShape }

// Where each fruit lands as the heap grows, from the bottom up.
const places = [
  (118, 108), (76, 110), (160, 110), (40, 112), (196, 112), (97, 76), (139, 76), (57, 80),
  (179, 80), (118, 42), (77, 46), (159, 46), (98, 12), (139, 12),
]

const grams_a_fruit = 400

// Kitchen scales, with a heap that grows with its weight.
pub view Scales(fruit: Fruit, grams: Int) {
  live count = min(places.size, grams.ceil_div(grams_a_fruit))

  <svg class="drawing" viewBox="0 0 300 290" aria-hidden="true">
    <ellipse class="shadow" cx="150" cy="275" rx="110" ry="9"/>
    for index in reverse 0..@count {
      (x, y) = places[index]
      <g transform="translate({x} {y}) rotate({index * 47 % 70 - 35} 32 36)">
        <g class="dropped"><FruitShape fruit={fruit}/></g>
      </g>
    }
    <rect class="steel" x="130" y="195" width="40" height="24"/>
    <path class="china" d="M28 152 H272 Q258 204 190 204 H110 Q42 204 28 152Z"/>
    <rect class="enamel" x="62" y="216" width="176" height="58" rx="18"/>
    <rect class="china" x="86" y="228" width="128" height="34" rx="9"/>
    <text class="large" x="150" y="252">{amounts.weight(grams)}</text>
  </svg>
}
