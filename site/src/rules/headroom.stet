// Proof that what the method has her put in the pan stays below the fill line. It starts from her
// answers and does its own sums, so it doesn't rely on what the planner counts as a boil's volume.
import ./answers { Answers }
import ./boils { Boil, is_sound }
import ./fruits { Fruit }
import ./heap { pips_in_muslin }
import ./plan { Plan }
import ./recipe { Amount }

pub proof fn all_that_goes_in_fits(given: Answers, fruit: Fruit, plan: Plan, boil: Boil) {
  spec harvest = plan.batch.harvest
  spec amount = boil.ingredients
  spec bag = pips_in_muslin(given.heap(), fruit, harvest.weighed) * amount.base / harvest.base
  spec fill_line = (given.kitchen.pan.capacity() else 0) * given.kitchen.pan.fill_percent / 100

  // She simmers everything but the sugar, until half of the water has gone and the bag comes out.
  spec at_first = amount.base + amount.lemon + amount.water + bag
  spec with_sugar = amount.base + amount.lemon + amount.water / 2 + amount.sugar * 5 / 8

  require given.fruit == fruit and given.batch() == plan.batch and plan.boils.has(boil)

  claim if given.batch() returns _ and amount.volume() returns _ {
    at_first <= fill_line and with_sugar <= fill_line
  }

  // The same goes for a smaller pan that's suggested for it.
  claim if given.batch() returns _
      and plan.batch.pan.smaller_for(amount.volume()) returns some(smaller) {
    max(at_first, with_sugar) * 100 <= smaller.capacity * given.kitchen.pan.fill_percent
  }

  prove is_sound(boil, plan.batch) and plan.batch.pan.room() == fill_line

  // The planner rounds its rate of pips up, so it allows for at least this bag.
  a_rate_covers_each_share(harvest.pips, harvest.base, plan.batch.recipe.pips, amount.base)
  prove bag <= amount.pips
}

proof fn a_rate_covers_each_share(pips: Amount, base: Amount, per_kilo: Amount, share: Amount) {
  require base > 0 and per_kilo * base >= pips * 1000
  claim pips * share / base <= share * per_kilo / 1000
}
