// The boiling plan, and the promises that every plan keeps. Its amounts are to the gram, and a
// Progress rounds those of the boils that are still to do.
import ./batch { Batch, has_supplies_for, least_worth_boiling }
import ./boils { Boil }
import ./jars { empty, filled }
import ./recipe { Amount }

pub type Plan {
  pub readonly batch: Batch,
  pub readonly boils: List<Boil>,
  pub readonly fruit_used: Amount,
  pub readonly fruit_set_aside: Amount,
}
  // Fruit used plus fruit set aside is what she started with, and the boils have all that's used.
  claim @fruit_used + @fruit_set_aside == @batch.harvest.weighed
  claim @boils.sum(boil => boil.fruit) == @fruit_used
  claim base_in(@boils) <= @batch.harvest.base
  claim @fruit_used == @batch.harvest.source * base_in(@boils) / max(@batch.harvest.base, 1)
  // Each boil keeps to the recipe, and starts below the fill line.
  claim every boil in @boils { boils.is_sound(boil, @batch) }
  // Wherever that line is, a boil that climbs to twice its height is still inside the pan.
  claim every boil in @boils { boil.ingredients.volume() * 2 < @batch.pan.capacity }
  // She never runs out of sugar halfway, or reaches for a jar that she hasn't got.
  claim @boils.sum(boil => boil.ingredients.sugar) <= @batch.sugar
  claim every size: Int {
    @boils.sum(boil => filled(boil.jars, size)) <= empty(@batch.shelf, size)
  }
  // A boil's jars and what's over come to what it makes, and a jar that it could fill is filled.
  claim every boil in @boils { boils.is_all_poured(boil, @batch.recipe) }
  claim every at in 0..@boils.size { boils.fills_all_it_can(@boils, at, @batch.shelf) }
  // She doesn't end the day with any of it in a dish, beside an empty jar.
  claim boils.ends_in_jars(@boils, @batch.shelf)

spec fn base_in(planned: [Boil]) -> Int { planned.sum(boil => boil.ingredients.base) }

pub fn Plan.new(batch: Batch) -> Plan {
  claim result.batch == batch

  // Base is only held back if there isn't the sugar or the jars for any more of it.
  spec boiled = base_in(result.boils)
  claim boiled == batch.harvest.base
    or not has_supplies_for(batch, max(boiled + 1, least_worth_boiling))
  claim if has_supplies_for(batch, batch.harvest.base) { result.fruit_used == batch.harvest.source }

  base = batch.base_to_boil()
  fruit_used = batch.harvest.fruit_for(base)
  Plan {
    batch,
    boils: boils.split(batch, base),
    fruit_used,
    fruit_set_aside: batch.harvest.weighed - fruit_used,
  }
}

pub fn Plan.setting_it_all_aside(batch: Batch) -> Plan {
  claim result.batch == batch and result.boils.is_empty()

  Plan { batch, boils: [], fruit_used: 0, fruit_set_aside: batch.harvest.weighed }
}

pub fn Plan.base_used(self) -> Amount { @boils.sum(boil => boil.ingredients.base) }
