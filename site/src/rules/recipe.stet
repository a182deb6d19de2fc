// What goes into one boil, how much room it takes, and how much it makes.
//
// Weights are in grams and volumes in milliliters. A recipe is measured against its *base*, which
// is the prepared fruit, or for a jelly the juice. A gram of base is taken to fill a milliliter.

pub type Amount = Int where it >= 0
pub type WaterRate = Int where 0 <= it <= 3000

// Sugar, water, lemon juice and a marmalade's bag of pips are given for 1,000 of base.
pub data Recipe {
  sugar: Int where 400 <= it <= 2500,
  water: WaterRate,
  lemon: Int where 0 <= it <= 150,
  pips: Int where 0 <= it <= 4000 = 0,
  percent_boiled_off: Int where 5 <= it <= 50,
}

pub data Ingredients { base: Amount, sugar: Amount, water: Amount, lemon: Amount, pips: Amount = 0 }

// The most room that the ingredients take before they climb. That's either at the start, or once
// half of the water has simmered away, the pips are out and the sugar is in. Dissolved, 8 g of
// sugar fill 5 ml.
pub fn Ingredients.volume(self) -> Amount {
  claim result >= @base + @lemon + @water + @pips
  claim 8 * result >= 8 * (@base + @lemon) + 4 * @water + 5 * @sugar

  (@eighths() + 7) / 8
}

// The same volume in eighths of a milliliter, which needs no rounding.
fn Ingredients.eighths(self) -> Amount {
  8 * (@base + @lemon) + max(8 * (@water + @pips), 4 * @water + 5 * @sugar)
}

// Amounts are rounded down, so that several boils never need more than one big one would.
pub fn Recipe.ingredients(self, base: Amount) -> Ingredients {
  Ingredients {
    base,
    sugar: base * @sugar / 1000,
    water: base * @water / 1000,
    lemon: base * @lemon / 1000,
    pips: base * @pips / 1000,
  }
}

// How much preserve 1,000 of base makes.
pub fn Recipe.yield_rate(self) -> Amount {
  claim result >= 500

  (1000 + @lemon + @water / 2 + @sugar * 5 / 8) * (100 - @percent_boiled_off) / 100
}

pub fn Recipe.yield_of(self, base: Amount) -> Amount { base * @yield_rate() / 1000 }

// The most base that makes no more than `volume`.
pub fn Recipe.base_to_make(self, volume: Amount) -> Amount { volume * 1000 / @yield_rate() }

// The most base that this much sugar is enough for.
pub fn Recipe.base_for_sugar(self, sugar: Amount) -> Amount { sugar * 1000 / @sugar }

// These two round up, so that someone who fetches just this much does have enough.
pub fn Recipe.sugar_needed(self, base: Amount) -> Amount { (base * @sugar + 999) / 1000 }
pub fn Recipe.room_needed(self, base: Amount) -> Amount { (base * @yield_rate() + 999) / 1000 }

// The most base whose ingredients, before they're rounded, take no more than `room`.
pub fn Recipe.base_that_fits(self, room: Amount) -> Amount {
  claim result >= room / 9
  claim (result + 1) * @ingredients(1000).volume() > room * 1000

  room * 8000 / @ingredients(1000).eighths()
}

pub proof fn less_fits_too(recipe: Recipe, room: Amount, base: Amount) {
  require base <= recipe.base_that_fits(room)
  claim recipe.ingredients(base).volume() <= room
}
