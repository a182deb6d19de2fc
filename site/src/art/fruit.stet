// Drawings of the fruits. Their colors are in style.css, with the rest of each fruit's theme.
import ../rules/fruits { Fruit }

pub view FruitIcon(fruit: Fruit) {
  <svg viewBox="0 0 64 64" aria-hidden="true"><FruitShape fruit={fruit}/></svg>
}

// One fruit, in a square of 64 units.
pub view FruitShape(fruit: Fruit) {
  match fruit {
    :plum => <StoneFruit width={22}/>
    :damson => <StoneFruit width={17}/>
    :apricot => <StoneFruit width={24}/>
    :cherry => <Cherries/>
    :gooseberry => <Gooseberry/>
    :strawberry => <Strawberry/>
    :raspberry | :blackberry => <Bramble/>
    :redcurrant | :blackcurrant => <Currants/>
    :apple => <Apple/>
    :quince => <Quince/>
    :orange | :lime => <RoundCitrus/>
    :lemon => <Lemon/>
  }
}

view Sprig() {
  <path class="stem" d="M32 18 Q32 10 28 5"/>
  <path class="leaf" d="M32 12 Q38 0 52 4 Q46 16 32 12Z"/>
}

view StoneFruit(width: Int) {
  <ellipse class="skin" cx="32" cy="38" rx={width} ry="23"/>
  <path class="crease" d="M33 17 Q44 36 35 58"/>
  <path class="shine" d="M{38 - width} 36 q1 -9 7 -13"/>
  <Sprig/>
}

view Cherries() {
  <path class="stem" d="M18 35 Q22 16 36 7 Q44 22 46 37"/>
  <path class="leaf" d="M36 7 Q48 -1 60 9 Q47 17 36 7Z"/>
  <circle class="skin" cx="17" cy="45" r="14"/>
  <circle class="skin" cx="46" cy="48" r="14"/>
  <path class="shine" d="M9 44 q1 -5 5 -7 M38 47 q1 -5 5 -7"/>
}

view Gooseberry() {
  <ellipse class="skin" cx="32" cy="37" rx="21" ry="22"/>
  <path
    class="vein"
    d="M30 17 Q6 37 30 57 M31 17 Q22 37 31 57 M33 17 Q42 37 33 57 M34 17 Q58 37 34 57"
  />
  <path class="stem" d="M32 59 v3"/>
  <Sprig/>
}

view Strawberry() {
  <path class="skin" d="M32 15 C58 8 61 32 46 50 Q32 71 18 50 C3 32 6 8 32 15Z"/>
  for (x, y) in [(19, 28), (32, 30), (45, 28), (25, 39), (39, 39), (32, 50)] key (x, y) {
    <ellipse class="seed" cx={x} cy={y} rx="1.4" ry="2.2"/>
  }
  <path class="stem" d="M32 12 q0 -6 3 -9"/>
  <path class="leaf" d="M32 10 L46 8 L42 14 L48 21 L37 19 L32 25 L27 19 L16 21 L22 14 L18 8Z"/>
}

const drupelets = [
  (32, 54), (23, 46), (41, 46), (18, 35), (46, 35), (20, 23), (44, 23), (32, 21), (32, 44),
  (26, 33), (38, 33),
]

view Bramble() {
  for (x, y) in drupelets key (x, y) { <Bead x={x} y={y} radius={8}/> }
  <path class="stem" d="M32 12 q0 -6 3 -9"/>
  <path class="leaf" d="M32 9 L48 9 L40 15 L42 20 L32 16 L22 20 L24 15 L16 9Z"/>
}

view Currants() {
  <path class="stem" d="M24 3 Q34 20 33 48 M29 15 L18 23 M31 22 L45 25"/>
  <path class="leaf" d="M27 9 Q36 -2 50 4 Q42 15 27 9Z"/>
  for (x, y) in [(16, 26), (47, 27), (21, 43), (45, 44), (33, 54)] key (x, y) {
    <Bead x={x} y={y} radius={9}/>
  }
}

view Bead(x: Int, y: Int, radius: Int) {
  <circle class="skin" cx={x} cy={y} r={radius}/>
  <path class="shine" d="M{x - 3} {y - 2} l1 -1"/>
}

view Apple() {
  <path class="skin" d="M32 19 C50 8 62 26 55 44 Q47 65 32 59 Q17 65 9 44 C2 26 14 8 32 19Z"/>
  <path class="shine" d="M14 35 q0 -9 7 -12"/>
  <Sprig/>
}

view Quince() {
  <path
    class="skin"
    d="M32 16 C44 11 45 23 50 30 C63 48 48 65 32 60 C16 65 1 48 14 30 C19 23 20 11 32 16Z"
  />
  <path class="crease" d="M41 32 Q47 45 40 55"/>
  <path class="shine" d="M16 44 q0 -7 5 -12"/>
  <Sprig/>
}

view RoundCitrus() {
  <circle class="skin" cx="32" cy="38" r="23"/>
  <Zest/>
}

view Lemon() {
  <path
    class="skin"
    d="M2 38 Q3 34 7 33 C15 12 49 12 57 33 Q61 34 62 38 Q61 42 57 43 C49 64 15 64 7 43 Q3 42 2 38Z"
  />
  <Zest/>
}

view Zest() {
  <path class="crease" d="M42 46 h.1 M47 40 h.1 M36 51 h.1 M40 39 h.1"/>
  <path class="shine" d="M16 36 q2 -8 8 -11"/>
  <Sprig/>
}
