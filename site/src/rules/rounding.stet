// Rounding each boil's sugar, water and lemon juice to figures that she can measure.
//
// Rounding down is always safe. Rounding up takes room in the pan and sugar from the cupboard, so
// an amount only goes up if there's that much to spare.
import ./boils { Boil }
import ./jars { filled }
import ./recipe { Amount, Ingredients, Recipe }

const sugar_step = 10
const water_step = 10
const lemon_step = 5

// The same boils in round figures, for a pan with this much room and a cupboard with this much
// sugar. Earlier boils have first call on the sugar, so ticking one leaves the others as they were.
pub fn round_boils(boils: [Boil], room: Amount, sugar: Amount) -> List<Boil> {
  require boils.all(boil => boil.ingredients.volume() <= room) and least_sugar(boils) <= sugar
  spec left_over = sugar - result.sum(boil => boil.ingredients.sugar)
  claim result.size == boils.size and left_over >= 0
  claim every at, boil in result { is_rounded_from(boil, boils[at]) }
  claim every boil in result { boil.ingredients.volume() <= room }
  claim every at, boil in result {
    goes_down_only_if_it_must(boil.ingredients, boils[at].ingredients, room, left_over)
  }

  claim have_same_shares(result, boils)

  var rounded = List<Boil>(), spare_sugar: Amount = sugar - least_sugar(boils)
  for done, boil in boils {
    invariant rounded.size == done and have_same_shares(rounded, boils[..done])
    invariant rounded.sum(it => it.ingredients.sugar) + spare_sugar
      == sugar - boils[done..].sum(least_sugar_in)
    invariant every at, it in rounded { is_rounded_from(it, boils[at]) }
    invariant every it in rounded { it.ingredients.volume() <= room }
    invariant every at, it in rounded {
      goes_down_only_if_it_must(it.ingredients, boils[at].ingredients, room, spare_sugar)
    }

    ingredients = round_ingredients(boil.ingredients, room, spare_sugar)
    spare_sugar -= ingredients.sugar - least_sugar_in(boil)
    rounded.push(Boil { ..boil, ingredients })
  }

  rounded
}

// What they take if each is rounded down.
pub fn least_sugar(boils: [Boil]) -> Amount {
  claim result <= boils.sum(boil => boil.ingredients.sugar)

  boils.sum(least_sugar_in)
}

fn least_sugar_in(boil: Boil) -> Amount { round_down(boil.ingredients.sugar, sugar_step) }

// `spare_sugar` is what she has beyond the least that's needed. Lemon juice goes up first, since a
// step of it takes the least room, and sugar last, since the cupboard may refuse it anyway.
fn round_ingredients(exact: Ingredients, room: Amount, spare_sugar: Amount) -> Ingredients {
  require exact.volume() <= room
  spec extra_sugar = result.sugar - round_down(exact.sugar, sugar_step)
  claim are_rounded_from(result, exact) and 0 <= extra_sugar <= spare_sugar
  claim result.volume() <= room
  claim goes_down_only_if_it_must(result, exact, room, spare_sugar - extra_sugar)

  least = Ingredients {
    ..exact,
    sugar: round_down(exact.sugar, sugar_step),
    water: round_down(exact.water, water_step),
    lemon: round_down(exact.lemon, lemon_step),
  }

  var best = least
  best = if_it_fits(Ingredients { ..best, lemon: nearest(exact.lemon, lemon_step) }, room) else best
  best = if_it_fits(Ingredients { ..best, water: nearest(exact.water, water_step) }, room) else best
  sugar = nearest(exact.sugar, sugar_step)
  if sugar - least.sugar > spare_sugar { return best }
  if_it_fits(Ingredients { ..best, sugar }, room) else best
}

fn if_it_fits(ingredients: Ingredients, room: Amount) -> Ingredients? {
  if ingredients.volume() <= room { ingredients } else { none }
}

fn round_down(amount: Amount, step: Amount) -> Amount {
  claim result <= amount

  if amount < step { amount } else { amount / step * step }
}

fn nearest(amount: Amount, step: Amount) -> Amount {
  if amount < step { amount } else { (amount + step / 2) / step * step }
}

// Only its sugar, water and lemon juice differ.
pub spec fn is_rounded_from(boil: Boil, exact: Boil) -> Bool {
  boil.fruit == exact.fruit
    and boil.jars == exact.jars
    and boil.over == exact.over
    and are_rounded_from(boil.ingredients, exact.ingredients)
}

spec fn are_rounded_from(amount: Ingredients, exact: Ingredients) -> Bool {
  amount.base == exact.base
    and amount.pips == exact.pips
    and (is_nearest(amount.sugar, exact.sugar, 10) or is_next_down(amount.sugar, exact.sugar, 10))
    and (is_nearest(amount.water, exact.water, 10) or is_next_down(amount.water, exact.water, 10))
    and (is_nearest(amount.lemon, exact.lemon, 5) or is_next_down(amount.lemon, exact.lemon, 5))
}

// A half goes up, and less than one step isn't rounded.
spec fn is_nearest(amount: Int, exact: Int, step: Int) -> Bool {
  if exact < step { return amount == exact }
  is_round(amount, step) and amount >= step and -step < 2 * (amount - exact) <= step
}

spec fn is_next_down(amount: Int, exact: Int, step: Int) -> Bool {
  is_round(amount, step) and step <= amount <= exact < amount + step
}

// Each is the nearest, unless a step more of it would pass the fill line, or take more sugar than
// the boils leave over.
pub spec fn goes_down_only_if_it_must(
  amount: Ingredients,
  exact: Ingredients,
  room: Int,
  left_over: Int,
) -> Bool {
  (is_nearest(amount.sugar, exact.sugar, 10) or left_over < 10 or overfills(amount, room, 10, 0, 0))
    and (is_nearest(amount.water, exact.water, 10) or overfills(amount, room, 0, 10, 0))
    and (is_nearest(amount.lemon, exact.lemon, 5) or overfills(amount, room, 0, 0, 5))
}

// With this much more in it, it would pass the fill line at the start, or once the sugar is in.
spec fn overfills(amount: Ingredients, room: Int, sugar: Int, water: Int, lemon: Int) -> Bool {
  left = room - amount.base - (amount.lemon + lemon)
  amount.water + water + amount.pips > left
    or 4 * (amount.water + water) + 5 * (amount.sugar + sugar) > 8 * left
}

spec fn is_round(amount: Int, step: Int) -> Bool { amount < step or amount % max(step, 1) == 0 }

pub spec fn is_in_round_figures(amount: Ingredients) -> Bool {
  is_round(amount.sugar, 10) and is_round(amount.water, 10) and is_round(amount.lemon, 5)
}

// Each is less than a step from what the recipe gives, fractions of a gram and all.
pub spec fn keeps_close_to(amount: Ingredients, recipe: Recipe) -> Bool {
  (amount.sugar - 10) * 1000 < amount.base * recipe.sugar < (amount.sugar + 10) * 1000
    and (amount.water - 10) * 1000 < amount.base * recipe.water < (amount.water + 10) * 1000
    and (amount.lemon - 5) * 1000 < amount.base * recipe.lemon < (amount.lemon + 5) * 1000
}

spec fn have_same_shares(now: [Boil], was: [Boil]) -> Bool {
  now.sum(boil => boil.fruit) == was.sum(boil => boil.fruit)
    and now.sum(boil => boil.ingredients.base) == was.sum(boil => boil.ingredients.base)
    and every size: Int {
      now.sum(boil => filled(boil.jars, size)) == was.sum(boil => filled(boil.jars, size))
    }
}
