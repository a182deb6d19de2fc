// Proof that what the method has her put in the pan stays below the fill line. It starts from her
// answers and does its own sums, so it doesn't rely on what the planner counts as a boil's volume.
import ./answers { Answers }
import ./boils { Boil }
import ./fruits { Fruit }
import ./heap { pips_in_muslin }
import ./plan { Plan }

pub proof fn all_that_goes_in_fits(given: Answers, fruit: Fruit, plan: Plan, boil: Boil) {
  spec harvest = plan.batch.harvest
  spec amount = boil.ingredients
  spec bag = pips_in_muslin(given.heap(), fruit, harvest.weighed) * amount.base / harvest.base
  spec fill_line = (given.kitchen.pan.capacity() else 0) * given.kitchen.pan.fill_percent / 100

  require given.fruit == fruit and given.batch() == plan.batch and plan.boils.has(boil)

  // First she simmers everything but the sugar.
  claim amount.base + amount.lemon + amount.water + bag <= fill_line

  // Then half of the water has gone, the bag comes out, and the sugar goes in.
  claim amount.base + amount.lemon + amount.water / 2 + amount.sugar * 5 / 8 <= fill_line
}
