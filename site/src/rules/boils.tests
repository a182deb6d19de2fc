fn comes_out_whole(recipe: Recipe, take shelf: List<JarSize>, share: Amount) -> Bool {
  pouring = jars.pour(edit shelf, recipe.yield_of(share), 0)
  if pouring.jars.is_empty() { return false }
  pouring.over <= 10 and pouring.jars.all(jar => jar.holds >= jar.size - 10)
}

test "a boil comes out at whole jars if any share that it could take would" (
  recipe: Recipe,
  sizes: [JarSize; 3],
  counts: [u8; 3],
  least: u16,
  below_even: u8,
  above_even: u8,
) {
  var shelf = List<JarSize>()
  for at, size in sizes.sorted().reversed() { shelf.grow_by(counts[at] % 12, size) }

  start = Int(least) % 5000 + 1
  range = ShareRange {
    least: start,
    even: start + below_even,
    most: start + below_even + above_even,
  }

  chosen = choose_share(recipe, shelf, range)
  for share in range.least..=range.most {
    expect comes_out_whole(recipe, shelf, chosen) or not comes_out_whole(recipe, shelf, share)
  }
}
