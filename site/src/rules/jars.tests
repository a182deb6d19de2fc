fn contents(pouring: Pouring) -> Text {
  pouring.jars.map(jar => "{jar.holds}/{jar.size}").join(" ")
}

test "large jars are filled first, and taken off the shelf" {
  var shelf: List<JarSize> = [500, 500, 500, 250, 250, 110]
  pouring = pour(edit shelf, 1300)
  expect contents(pouring) == "500/500 500/500 250/250" and pouring.over == 50
  expect shelf == [500, 250, 110]
}

test "a jar that's a spoonful short is full" {
  expect Jar { size: 250, holds: 240 }.is_full()
  expect not Jar { size: 250, holds: 239 }.is_full()
  var shelf: List<JarSize> = [250, 110]
  expect contents(pour(edit shelf, 240)) == "240/250"
}

test "with no jars, all that's poured is left over" {
  var shelf = List<JarSize>()
  expect pour(edit shelf, 300) == Pouring { jars: [], over: 300 }
}

expect whole_jars_around([500, 500, 250, 110], 800) == (750, 860)
expect whole_jars_around([500], 800) == (500, 500)
expect whole_jars_around([500, 500, 190, 190, 190], 984) == (880, 1000)
