// The pictures beside the questions about stones, peel and juice.
import ../rules/amounts
import ../rules/batch { Harvest }
import ../rules/fruits { Fruit }
import ../rules/heap { Cut, Peel }
import ./fruit { FruitShape }

// A big bowl of prepared fruit, and a little one for the scraps.
pub view Bowls(fruit: Fruit, harvest: Harvest?) {
  live scraps = if harvest is some(known) { known.weighed - known.base } else { 0 }

  <svg class="drawing" viewBox="0 0 300 200" aria-hidden="true">
    <ellipse class="shadow" cx="155" cy="180" rx="140" ry="9"/>
    for (x, y) in [(50, 16), (96, 14), (20, 48), (124, 48), (72, 46)] key (x, y) {
      <g transform="translate({x} {y}) rotate({x / 3 - 24} 32 36)"><FruitShape fruit={fruit}/></g>
    }
    <path class="china" d="M10 96 H198 Q194 160 140 178 H68 Q14 160 10 96Z"/>
    <rect class="enamel" x="5" y="92" width="198" height="12" rx="6"/>
    if harvest is some(known) {
      <text class="large" x="104" y="145">{amounts.weight(known.base)}</text>
    }
    if @scraps > 0 {
      for (x, y) in [(240, 124), (258, 125), (228, 134), (248, 135), (268, 134)] key (x, y) {
        <ellipse
          class="dropped"
          cx={x}
          cy={y}
          rx="11"
          ry="7"
          fill="#b98a55"
          stroke="#7a5a33"
          stroke-width="2"
        />
      }
    }
    <path class="china" d="M204 138 H294 Q290 170 268 178 H230 Q208 170 204 138Z"/>
    if @scraps > 0 { <text x="249" y="160">{amounts.weight(@scraps)}</text> }
  </svg>
}

const most_shreds = 24

pub view MarmaladeJar(peel: Peel, cut: Cut) {
  live shreds = most_shreds * (100 - peel.percent_left_out) / 100

  <svg class="drawing" viewBox="0 0 300 270" aria-hidden="true">
    <ellipse class="shadow" cx="150" cy="254" rx="110" ry="9"/>
    <rect class="glass" x="66" y="44" width="168" height="208" rx="34"/>
    <rect class="jam" x="73" y="66" width="154" height="179" rx="28"/>
    // Stepping by 7 visits every cell of a grid of 24, in an order that looks scattered.
    for index in 0..@shreds {
      cell = index * 7 % most_shreds
      <path
        class="shred"
        d="M-11 0 Q0 -8 11 0"
        stroke-width={if cut == :thick { 9 } else { 3 }}
        transform="translate({96 + cell % 4 * 34 + index % 3 * 3} {88 + cell / 4 * 27}) rotate({index * 67})"
      />
    }
    <path d="M85 96 V170" stroke="#fff8" stroke-width="7"/>
    <rect class="enamel" x="80" y="20" width="140" height="30" rx="8"/>
  </svg>
}

pub view JellyBag(juice: Int?, is_dripping: Bool) {
  <svg class="drawing" viewBox="0 0 300 290" aria-hidden="true">
    <ellipse class="shadow" cx="150" cy="276" rx="130" ry="9"/>
    <path class="wire" d="M40 274 L76 24 M260 274 L224 24"/>
    if is_dripping {
      <path class="jam drip" d="M150 118 q9 15 0 16 q-9 -1 0 -16Z"/>
    }
    <path class="china" d="M90 26 Q92 108 150 134 Q208 108 210 26Z"/>
    <path
      class="jam"
      d="M99 66 Q150 80 201 66 Q188 113 150 131 Q112 113 99 66Z"
      opacity={if is_dripping { "0.8" } else { "0.3" }}
    />
    <rect class="steel" x="68" y="16" width="164" height="13" rx="6"/>
    <path class="wire" d="M204 190 C240 186 238 246 202 246"/>
    <path class="glass" d="M86 172 H205 L201 262 Q200 274 188 274 H112 Q100 274 99 262 L96 186Z"/>
    level = if is_dripping { 250 } else { 194 }
    <rect class="jam" x="105" y={level} width="90" height={268 - level} rx="7"/>
    if juice is some(volume) {
      <rect class="china" x="110" y="214" width="80" height="26" rx="6"/>
      <text x="150" y="232">
        {amounts.volume(volume)} if is_dripping { "?" }
      </text>
    }
  </svg>
}
