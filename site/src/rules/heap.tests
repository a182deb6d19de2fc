import ./boils { Boil }
import ./pan { Pan }
import ./recipe { Ingredients }

fn base_of(heap: Heap, fruit: Fruit) -> Int? { heap.harvest(fruit)?.base }

fn jelly(answers: JellyAnswers) -> Heap { Heap { weight: "4", preserve: :jelly, jelly: answers } }

test "stones come off the weight only if she weighed before stoning" {
  var heap = Heap { weight: "4", preserve: :jam }
  expect base_of(heap, :plum) is none
  heap.jam.weighed = :before
  expect base_of(heap, :plum) == 3760
  heap.jam.weighed = :after
  expect base_of(heap, :plum) == 4000
}

test "peel that's left out of a marmalade comes off the weight" {
  (peel, base) = each((Peel.whole, 1900), (Peel.half, 1550), (Peel.clear, 1200))
  heap = Heap { weight: "2", preserve: :marmalade, marmalade: MarmaladeAnswers { peel } }
  expect base_of(heap, :orange) == base
}

test "juice is guessed until she says that it's measured" {
  expect base_of(jelly(JellyAnswers { juice: :guessed, measured: "2200" }), :plum) == 3000
  measured = JellyAnswers { juice: :measured, measured: "2200", simmered: "4" }
  expect base_of(jelly(measured), :plum) == 2200
  expect base_of(jelly(JellyAnswers { ..measured, measured: "" }), :plum) is none
  expect base_of(jelly(JellyAnswers { ..measured, simmered: " " }), :plum) is none
}

test "juice can come from some of the fruit, but not from more than she has" {
  some_of_it = JellyAnswers { juice: :measured, measured: "900", simmered: "1.5" }
  expect jelly(some_of_it).harvest(:plum)
    == Harvest { weighed: 4000, source: 1500, base: 900, has_dripped: true }
  expect jelly(JellyAnswers { ..some_of_it, simmered: "4.001" }).harvest(:plum) is none
  expect jelly(JellyAnswers { ..some_of_it, measured: "9000" }).harvest(:plum) is none
}

test "an adjustment belongs to its branch" {
  var heap = Heap { preserve: :jam }
  heap.change_adjustments(adjustments => adjustments[:sugar] = 600)
  heap.preserve = :jelly
  expect heap.estimates(:plum)?.get(:sugar) == 750
  heap.preserve = :jam
  expect heap.estimates(:plum)?.get(:sugar) == 600
}

type Grams = Int where 200 <= it <= 100_000

test "measured juice is accepted up to all that could have gone in the pan, and no further" (
  source: Grams,
  is_whole_heap: Bool,
  adjustments: Adjustments,
) {
  simmered = "{source} g"
  weight = if is_whole_heap { "{source} g" } else { "100" }
  var heap = Heap { ..jelly(JellyAnswers { juice: :measured, simmered, adjustments }), weight }
  all_of_it = source + source * Estimate.simmering_water.most / 1000
  heap.jelly.measured = "{all_of_it}"
  expect base_of(heap, :lemon) == all_of_it
  heap.jelly.measured = "{all_of_it + 1}"
  expect base_of(heap, :lemon) is none
}

fn boiled(fruit: Amount, base: Amount) -> DoneBoil {
  ingredients = Ingredients { base, sugar: 0, water: 0, lemon: 0 }
  DoneBoil {
    boil: Boil { fruit, ingredients, jars: [], over: 0 },
    pan: Pan { capacity: 6000, fill_percent: 40 },
  }
}

test "the rest is her heap less the done boils' shares, stoned by her present slider" {
  var heap = Heap { weight: "4", preserve: :jam, jam: JamAnswers { weighed: :before } }
  done = [boiled(1015, 955)]
  expect heap.rest_after(:plum, done) == Harvest { weighed: 2985, source: 2985, base: 2806 }
  heap.jam.adjustments[:scraps] = 20
  expect heap.rest_after(:plum, done)?.base == 2388
}

test "the rest can be less than the form would take, or nothing, but no less than that" {
  heap = Heap { weight: "2", preserve: :marmalade, marmalade: MarmaladeAnswers { peel: :clear } }
  expect heap.rest_after(:orange, [boiled(1000, 600), boiled(980, 588)])
    == Harvest { weighed: 20, source: 20, base: 12, pips: 1 }
  expect heap.rest_after(:orange, [boiled(2000, 1200)])?.pips_per_kilo() == 0
  expect heap.rest_after(:orange, [boiled(2001, 1200)]) is none
}

test "the rest of a jelly is her measured juice less theirs, and any fruit that she didn't simmer" {
  var heap = jelly(JellyAnswers { juice: :measured, measured: "1500", simmered: "3" })
  expect heap.rest_after(:plum, [boiled(2900, 1450)])
    == Harvest { weighed: 1100, source: 100, base: 50, has_dripped: true }
  expect heap.rest_after(:plum, [boiled(3000, 1500)])
    == Harvest { weighed: 1000, source: 0, base: 0, has_dripped: true }
  heap.jelly.juice = :guessed
  expect heap.rest_after(:plum, [boiled(2900, 1450)]) is none
}
