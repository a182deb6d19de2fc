fn comes_out_whole(recipe: Recipe, take shelf: List<JarSize>, share: Amount) -> Bool {
  pouring = jars.pour(edit shelf, recipe.yield_of(share))
  if pouring.jars.is_empty() { return false }
  pouring.over <= 10 and pouring.jars.all(jar => jar.holds >= jar.size - 10)
}

test "a boil comes out at whole jars if any share that it could take would" (
  recipe: Recipe,
  sizes: [JarSize; 3],
  counts: [u8; 3],
  least: u16,
  below_even: u8,
  above_even: u8,
) {
  var shelf = List<JarSize>()
  for at, size in sizes.sorted().reversed() { shelf.grow_by(counts[at] % 12, size) }

  start = Int(least) % 5000 + 1
  range = ShareRange {
    least: start,
    even: start + below_even,
    most: start + below_even + above_even,
  }

  chosen = choose_share(recipe, shelf, range)
  for share in range.least..=range.most {
    expect comes_out_whole(recipe, shelf, chosen) or not comes_out_whole(recipe, shelf, share)
  }
}

// Pours a boil of each volume, and says what's in each one's jars, and what's over.
fn poured(take shelf: List<JarSize>, volumes: [Amount]) -> List<Text> {
  var boils = List<Boil>()
  for volume in volumes {
    pouring = jars.pour(edit shelf, volume)
    ingredients = Ingredients { base: volume, sugar: 0, water: 0, lemon: 0 }
    boils.push(Boil { fruit: volume, ingredients, jars: pouring.jars, over: pouring.over })
  }

  jar_what_is_over(boils, edit shelf)
    .map(boil => boil.jars.map(jar => "{jar.holds}/{jar.size} ").join("") + "+ {boil.over}")
}

test "large jars are filled first, and the rest goes in the smallest" {
  expect poured([500, 500, 500, 250, 250, 110], [1300]) == ["500/500 500/500 250/250 50/110 + 0"]
}

test "a spoonful that's over doesn't dirty a jar" {
  expect poured([250, 250], [260]) == ["250/250 + 10"]
}

test "a jar is part filled just if no later boil would fill it" {
  expect poured([250, 250], [300, 240]) == ["250/250 + 50", "240/250 + 0"]
  expect poured([250, 250, 250], [300, 260]) == ["250/250 50/250 + 0", "250/250 + 10"]
}
