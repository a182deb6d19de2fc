// Everything that a plan is made from, and how far the supplies will go.
import ./cupboard { Supplies }
import ./jars { JarSize }
import ./pan { Pan }
import ./recipe { Amount, Recipe }

// If supplies would only stretch to less base than this, it isn't worth lighting the stove.
pub const least_worth_boiling = 100

// `weighed` is all the fruit that's to be planned for. Of that, `source` gives `base` once it has
// been stoned, cut or dripped. The two only differ if she made juice from just some of her fruit.
// `pips` are no part of the base, but are simmered with it. There's no base once it's all been
// boiled.
pub data Harvest {
  weighed: Amount,
  source: Amount,
  base: Amount,
  pips: Amount = 0,
  has_dripped: Bool = false,
} where source <= weighed and (source > 0) == (base > 0) and (has_dripped or source == weighed)

// How much fruit, as she weighed it, it takes to get this much base.
pub fn Harvest.fruit_for(self, base: Amount) -> Amount {
  if @base == 0 { 0 } else { @source * base / @base }
}

// This rounds up, so that a boil always has room for its share of the pips.
pub fn Harvest.pips_per_kilo(self) -> Amount {
  if @base == 0 { 0 } else { (@pips * 1000).ceil_div(@base) }
}

// `sugar` and `shelf` are her cupboard. They aren't one field, since a Batch is saved in this
// shape.
pub data Batch { harvest: Harvest, recipe: Recipe, sugar: Amount, shelf: List<JarSize>, pan: Pan }

pub fn Batch.cupboard(self) -> Supplies { Supplies { sugar: @sugar, shelf: @shelf } }

// How much more sugar, and how much more room in jars, it would take to boil all of the base.
pub fn Batch.missing_sugar(self) -> Amount { max(0, @recipe.sugar_needed(@harvest.base) - @sugar) }

pub fn Batch.missing_room(self) -> Amount {
  max(0, @recipe.room_needed(@harvest.base) - jars.room_in(@shelf))
}

pub fn Batch.runs_short(self) -> Bool { @missing_sugar() > 0 or @missing_room() > 0 }

pub spec fn has_supplies_for(batch: Batch, base: Int) -> Bool {
  base * batch.recipe.sugar <= batch.sugar * 1000
    and base * batch.recipe.yield_rate() <= batch.shelf.sum() * 1000
}

// The most base that there's sugar and jars for.
pub fn Batch.base_to_boil(self) -> Amount {
  claim result <= @harvest.base and has_supplies_for(self, result)
  claim (result == @harvest.base) == has_supplies_for(self, @harvest.base)
  claim (result == @harvest.base) == (@missing_sugar() == 0 and @missing_room() == 0)
  claim result == @harvest.base or not has_supplies_for(self, max(result + 1, least_worth_boiling))

  most = min(@recipe.base_for_sugar(@sugar), @recipe.base_to_make(jars.room_in(@shelf)))
  if most >= @harvest.base { return @harvest.base }
  if most < least_worth_boiling { 0 } else { most }
}
