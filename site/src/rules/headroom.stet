// Proof that what the method has her put in the pan stays below the fill line. It starts from her
// answers and does its own sums, so it doesn't rely on what the planner counts as a boil's volume.
import ./answers { Answers }
import ./boils { Boil, is_sound }
import ./fruits { Fruit }
import ./heap { pips_in_muslin }
import ./progress { Progress }
import ./recipe { Amount }
import ./rounding { is_rounded_from }

pub proof fn all_that_goes_in_fits(given: Answers, fruit: Fruit, so_far: Progress, boil: Boil) {
  spec plan = so_far.plan
  spec harvest = plan.batch.harvest
  spec amount = boil.ingredients
  spec bag = pips_in_muslin(given.heap(), fruit, harvest.weighed) * amount.base / harvest.base
  spec fill_line = (given.kitchen.pan.capacity() else 0) * given.kitchen.pan.fill_percent / 100

  // She simmers everything but the sugar, until half of the water has gone and the bag comes out.
  spec at_first = amount.base + amount.lemon + amount.water + bag
  spec with_sugar = amount.base + amount.lemon + amount.water / 2 + amount.sugar * 5 / 8

  require given.fruit == fruit and Progress.of(given) == so_far and so_far.to_do.has(boil)

  claim if Progress.of(given) returns _ and amount.volume() returns _ {
    at_first <= fill_line and with_sugar <= fill_line
  }

  // The same goes for a smaller pan that's suggested for it.
  claim if Progress.of(given) returns _
      and plan.batch.pan.smaller_for(amount.volume()) returns some(smaller) {
    max(at_first, with_sugar) * 100 <= smaller.capacity * given.kitchen.pan.fill_percent
  }

  spec exact = plan.boils[so_far.done_in_plan + (so_far.to_do.find(boil) else 0)]
  prove is_rounded_from(boil, exact)
  prove is_sound(exact, plan.batch) and plan.batch.pan.room() == fill_line

  prove amount.base <= plan.boils.sum(it => it.ingredients.base) and harvest.base > 0

  // The planner rounds its rate of pips up, so it allows for at least this bag.
  a_rate_covers_each_share(harvest.pips, harvest.base, plan.batch.recipe.pips, amount.base)
  prove bag <= amount.pips
}

proof fn a_rate_covers_each_share(pips: Amount, base: Amount, per_kilo: Amount, share: Amount) {
  require base > 0 and per_kilo * base >= pips * 1000
  claim pips * share / base <= share * per_kilo / 1000
}
