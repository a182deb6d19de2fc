// The fruits on offer, and what each can become.

pub table Preserve | label: Str {
  jam              | "Jam"
  marmalade        | "Marmalade"
  jelly            | "Jelly"
}

// The work that a fruit needs before it's cooked, and what that throws away.
pub table Chore | order: Str      | doing: Str     | done: Str     | scraps: Str {
  stone         | "Stone"         | "stoning"      | "Stoned"      | "stones"
  hull          | "Hull"          | "hulling"      | "Hulled"      | "hulls"
  sort          | "Pick over"     | "picking over" | "Picked-over" | "leaves and bad berries"
  strip         | "Destalk"       | "destalking"   | "Destalked"   | "stalks"
  trim          | "Top and tail"  | "trimming"     | "Trimmed"     | "tops and tails"
  core          | "Peel and core" | "coring"       | "Cored"       | "cores and peel"
  shred         | "Shred"         | "shredding"    | "Shredded"    | "pips and membranes"
}

pub table Fruit | label: Str        | plural: Str     | flavor: Str      | chore: Chore {
  plum          | "Plums"           | "plums"         | "Plum"           | :stone
  damson        | "Damsons"         | "damsons"       | "Damson"         | :stone
  apricot       | "Apricots"        | "apricots"      | "Apricot"        | :stone
  cherry        | "Cherries"        | "cherries"      | "Cherry"         | :stone
  gooseberry    | "Gooseberries"    | "gooseberries"  | "Gooseberry"     | :trim
  strawberry    | "Strawberries"    | "strawberries"  | "Strawberry"     | :hull
  raspberry     | "Raspberries"     | "raspberries"   | "Raspberry"      | :sort
  blackberry    | "Blackberries"    | "blackberries"  | "Blackberry"     | :sort
  redcurrant    | "Redcurrants"     | "redcurrants"   | "Redcurrant"     | :strip
  blackcurrant  | "Blackcurrants"   | "blackcurrants" | "Blackcurrant"   | :strip
  apple         | "Apples"          | "apples"        | "Apple"          | :core
  quince        | "Quinces"         | "quinces"       | "Quince"         | :core
  orange        | "Seville oranges" | "oranges"       | "Seville orange" | :shred
  lemon         | "Lemons"          | "lemons"        | "Lemon"          | :shred
  lime          | "Limes"           | "limes"         | "Lime"           | :shred
}

pub fn Fruit.preserves(self) -> List<Preserve> {
  if @chore == :shred { [:marmalade, :jelly] } else { [:jam, :jelly] }
}
