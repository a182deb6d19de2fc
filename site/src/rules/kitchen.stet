// Her answers about her sugar, jars and pan, which hold whatever she's making.
import ./entries { Entry }
import ./jars { JarSize, empty }
import ./pan { Capacity, FillPercent, Pan }
import ./recipe { Amount }

const common_jar_sizes: List<JarSize> = [110, 190, 250, 370, 500]

pub type Sizing = known | measured

pub data PanAnswers {
  sizing: Sizing = :known,
  holds: Text = "",
  width: Text = "",
  depth: Text = "",
  fill_percent: FillPercent = 40,
}

// `jars` has what she typed as her count of each size.
pub data Kitchen {
  sugar: Text = "",
  jars: Map<JarSize, Text> = Map(),
  pan: PanAnswers = PanAnswers {},
}

// The sizes to ask about, smallest first: the common ones, and any that she has added.
pub fn Kitchen.jar_sizes(self) -> List<JarSize> {
  claim every size: JarSize { result.has(size) == (is_common(size) or @jars.has(size)) }
  claim result.all_distinct(size => size)

  (common_jar_sizes + @jars.keys().filter(size => not is_common(size))).sorted()
}

pub fn is_common(size: JarSize) -> Bool { common_jar_sizes.has(size) }

// A count that's left blank means no jars of that size.
pub fn Kitchen.jar_count(self, size: JarSize) -> Amount? {
  typed = @jars.get(size) else return 0
  if typed.is_blank() { 0 } else { Entry.jar_count.read(typed) }
}

// Her empty jars, largest first. It's none until she has given a count, even if that's 0.
pub fn Kitchen.shelf(self) -> List<JarSize>? {
  claim if result is some(sizes) { is_her_shelf(sizes, self) }
  claim if result is some(sizes) {
    every at in 1..sizes.size { sizes[at - 1] >= sizes[at] }
  }

  if @jars.all((_, typed) => typed.is_blank()) { return none }
  var shelf = List<JarSize>()
  largest_first = @jar_sizes().reversed()
  for at, size in largest_first {
    invariant every other: JarSize {
      if largest_first[..at].has(other) {
        @jar_count(other) == empty(shelf, other)
      } else {
        empty(shelf, other) == 0
      }
    }

    shelf.grow_by(try @jar_count(size), size)
  }

  shelf
}

// The shelf has just as many jars of each size as she typed.
pub spec fn is_her_shelf(shelf: [JarSize], kitchen: Kitchen) -> Bool {
  every size: JarSize {
    match kitchen.jars.get(size) {
      some(typed) if not typed.is_blank() => Entry.jar_count.read(typed) == empty(shelf, size)
      else => empty(shelf, size) == 0
    }
  }
}

// What the pan holds by her answers, even if that's too little or too much to plan for.
pub fn PanAnswers.capacity(self) -> Amount? {
  match @sizing {
    :known => Entry.pan.read(@holds)
    :measured => pan.capacity_of(try Entry.pan_side.read(@width), try Entry.pan_side.read(@depth))
  }
}

pub fn PanAnswers.read(self) -> Pan? {
  Pan { capacity: try Capacity.of(try @capacity()), fill_percent: @fill_percent }
}
