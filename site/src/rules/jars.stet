// Pouring a boil into jars. A *shelf* lists the size of each empty jar, largest first.
import ./recipe { Amount }

pub const smallest_jar = 30
pub const largest_jar = 2000

// Nobody would notice this much missing from a jar, or left in the pan.
pub const spoonful = 10

pub type JarSize = Int where smallest_jar <= it <= largest_jar

pub data Jar { size: JarSize, holds: Amount } where 0 < holds <= size

pub fn Jar.is_full(self) -> Bool { @size - @holds <= spoonful }

// `over` is what went into no jar.
pub data Pouring { jars: List<Jar>, over: Amount }

// Pours `volume` into the jars that it will fill, and takes those off the shelf.
pub fn pour(edit shelf: List<JarSize>, volume: Amount) -> Pouring {
  claim result.jars.sum(jar => jar.holds) + result.over == volume
  claim every size: Int {
    filled(result.jars, size) + empty(shelf, size) == empty(old shelf, size)
  }

  claim every jar in result.jars { not is_part_filled(jar) }
  claim every size in shelf { result.over + spoonful < size }

  var jars = List<Jar>(), unused = List<JarSize>(), left = volume
  for size in shelf {
    if left + spoonful >= size {
      holds = min(left, size)
      jars.push(Jar { size, holds })
      left -= holds
    } else {
      unused.push(size)
    }
  }

  shelf = unused
  Pouring { jars, over: left }
}

// Returns a volume just below `volume` and one just above it, each of which fills whole jars.
pub fn whole_jars_around(shelf: List<JarSize>, volume: Amount) -> (Amount, Amount) {
  var left = copy shelf
  used = pour(edit left, volume).jars
  below = used.sum(jar => jar.size)

  // A jar that was passed over gets its turn before any smaller one.
  above =
    left.map(size => size + used.sum(jar => if jar.size >= size { jar.size } else { 0 })).min()
  (below, above else below)
}

pub fn is_whole_jars(shelf: List<JarSize>, volume: Amount) -> Bool {
  var left = copy shelf
  pouring = pour(edit left, volume)
  pouring.over <= spoonful and not pouring.jars.is_empty()
}

pub fn room_in(shelf: [JarSize]) -> Amount { shelf.sum() }

pub fn count_of(jars: [Jar], size: JarSize) -> Amount { jars.count(jar => jar.size == size) }

pub spec fn filled(jars: [Jar], size: Int) -> Int { jars.count(jar => jar.size == size) }
pub spec fn empty(shelf: [JarSize], size: Int) -> Int { shelf.count(other => other == size) }

pub spec fn is_part_filled(jar: Jar) -> Bool { jar.holds + spoonful < jar.size }

// What a boil has left once its full jars are filled.
pub spec fn remainder(jars: [Jar], over: Int) -> Int {
  jars.sum(jar => if is_part_filled(jar) { jar.holds } else { 0 }) + over
}

// That's all in one jar or all in a dish, so no jar could be topped up from the rest of it.
pub spec fn has_one_remainder(jars: [Jar], over: Int) -> Bool {
  jars.count(is_part_filled) + Int(over > 0) <= 1
}
