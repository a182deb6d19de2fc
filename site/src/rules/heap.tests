fn base_of(heap: Heap, fruit: Fruit) -> Int? { heap.harvest(fruit)?.base }

fn jelly(answers: JellyAnswers) -> Heap { Heap { weight: "4", preserve: :jelly, jelly: answers } }

test "stones come off the weight only if she weighed before stoning" {
  var heap = Heap { weight: "4", preserve: :jam }
  expect base_of(heap, :plum) is none
  heap.jam.weighed = :before
  expect base_of(heap, :plum) == 3760
  heap.jam.weighed = :after
  expect base_of(heap, :plum) == 4000
}

test "peel that's left out of a marmalade comes off the weight" {
  (peel, base) = each((Peel.whole, 1900), (Peel.half, 1550), (Peel.clear, 1200))
  heap = Heap { weight: "2", preserve: :marmalade, marmalade: MarmaladeAnswers { peel } }
  expect base_of(heap, :orange) == base
}

test "juice is guessed until she says that it's measured" {
  expect base_of(jelly(JellyAnswers { juice: :guessed, measured: "2200" }), :plum) == 3000
  expect base_of(jelly(JellyAnswers { juice: :measured, measured: "2200" }), :plum) == 2200
  expect base_of(jelly(JellyAnswers { juice: :measured }), :plum) is none
}

test "juice can come from some of the fruit, but not from more than she has" {
  some_of_it = JellyAnswers { juice: :measured, measured: "900", simmered: "1.5" }
  expect jelly(some_of_it).harvest(:plum)
    == Harvest { weighed: 4000, source: 1500, base: 900, has_dripped: true }
  expect jelly(JellyAnswers { ..some_of_it, simmered: "4.001" }).harvest(:plum) is none
  expect jelly(JellyAnswers { ..some_of_it, measured: "9000" }).harvest(:plum) is none
}

test "an adjustment belongs to its branch" {
  var heap = Heap { preserve: :jam }
  heap.change_adjustments(adjustments => adjustments[:sugar] = 600)
  heap.preserve = :jelly
  expect heap.estimates(:plum)?.get(:sugar) == 750
  heap.preserve = :jam
  expect heap.estimates(:plum)?.get(:sugar) == 600
}

type Grams = Int where 200 <= it <= 100_000

test "measured juice is accepted up to all that could have gone in the pan, and no further" (
  source: Grams,
  is_whole_heap: Bool,
  adjustments: Adjustments,
) {
  (weight, simmered) = if is_whole_heap { ("{source} g", "") } else { ("100", "{source} g") }
  var heap = Heap { ..jelly(JellyAnswers { juice: :measured, simmered, adjustments }), weight }
  all_of_it = source + source * Estimate.simmering_water.most / 1000
  heap.jelly.measured = "{all_of_it}"
  expect base_of(heap, :lemon) == all_of_it
  heap.jelly.measured = "{all_of_it + 1}"
  expect base_of(heap, :lemon) is none
}
