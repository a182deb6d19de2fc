// Proofs that a jelly's juice agrees with what went into the pan. A gram counts as a milliliter.
import ./answers { Answers }
import ./batch { Batch, Harvest, least_worth_boiling }
import ./done { DoneBoil, fruit_in }
import ./entries { Entry }
import ./estimates { Adjustments, Estimate }
import ./fruits { Fruit }
import ./heap { Heap, JellyAnswers, setting, slider }
import ./recipe { Amount }

// Unless she has set it herself, a guess is no more than its fruit and water. That holds for the
// whole heap, and for the part of it that her supplies let her simmer.
pub proof fn a_guess_is_no_more_than_went_in(given: Answers, fruit: Fruit, batch: Batch) {
  spec harvest = batch.harvest
  spec water = setting(given.heap(), fruit, :simmering_water)
  spec per_kilo = setting(given.heap(), fruit, :juice)

  require given.fruit == fruit and given.batch() == batch
  require given.heap().preserve == :jelly and given.heap().jelly.juice == :guessed
  require slider(given.heap(), :jelly, :juice) is none

  claim if given.batch() returns _ { harvest.base <= with_water(harvest.weighed, water) }
  claim if given.batch() returns _ and batch.base_to_boil() returns juice {
    juice <= with_water(harvest.source * juice / harvest.base, water)
  }

  // Of all the fruits, gooseberries and blackcurrants give the most, at 600 ml with no water.
  prove per_kilo <= 600 + water / 2
  rounding_takes_little(harvest, batch.base_to_boil(), per_kilo, water)
}

// Measured juice is planned from a weight of fruit that she gave. The one exception is a blank
// beside a done boil, which was saved before the page always asked for that weight. It can't
// arise now, since a first tick needs a plan.
pub proof fn only_she_says_what_she_simmered(given: Answers, batch: Batch) {
  spec heap = given.heap()
  spec simmered = batch.harvest.source + fruit_in(heap.done)

  require given.batch() == batch and heap.preserve == :jelly and heap.jelly.juice == :measured

  claim if given.batch() returns _ {
    if heap.jelly.simmered.is_blank() {
      not heap.done.is_empty() and Entry.fruit.read(heap.weight) == simmered
    } else {
      Entry.simmered.read(heap.jelly.simmered) == simmered
    }
  }
}

// The field's own limit never stops her short of what her fruit and water could give.
claim Entry.juice.most >= with_water(Entry.fruit.most, Estimate.simmering_water.most)

// Wherever she left the guess's sliders, measured juice is accepted or refused alike, and is boiled
// to the same recipe.
pub proof fn measured_juice_ignores_the_guess(
  heap: Heap,
  fruit: Fruit,
  adjustments: Adjustments,
  done: [DoneBoil],
) {
  spec moved = Heap { ..heap, jelly: JellyAnswers { ..heap.jelly, adjustments } }

  require heap.preserve == :jelly and heap.jelly.juice == :measured
  require every estimate: Estimate {
    estimate is :simmering_water | :juice
      or adjustments.get(estimate) == heap.jelly.adjustments.get(estimate)
  }

  claim if moved.rest_after(fruit, done) returns now and heap.rest_after(fruit, done) returns was {
    now == was
  }

  claim moved.estimates(fruit)?.recipe() == heap.estimates(fruit)?.recipe()
}

spec fn with_water(fruit: Int, water_per_kilo: Int) -> Int { fruit + fruit * water_per_kilo / 1000 }

// The fruit for some of the juice is rounded down, but the guess leaves far more than a gram spare.
proof fn rounding_takes_little(harvest: Harvest, juice: Amount, per_kilo: Int, water: Int) {
  spec fruit = harvest.source * juice / harvest.base

  require 0 <= water and 0 < per_kilo <= 600 + water / 2 and per_kilo <= 2000
  require 0 < harvest.base and harvest.base == harvest.source * per_kilo / 1000

  claim harvest.base <= with_water(harvest.source, water)
  claim juice < least_worth_boiling or juice <= with_water(fruit, water)

  prove (fruit + 1) * per_kilo > juice * 1000
}
