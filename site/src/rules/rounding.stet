// Rounding each boil's sugar, water and lemon juice to figures that she can measure.
//
// Rounding down is always safe. Rounding up takes room in the pan and sugar from the cupboard, so
// an amount only goes up if there's that much to spare.
import ./boils { Boil }
import ./recipe { Amount, Ingredients }

const sugar_step = 10
const water_step = 10
const lemon_step = 5

// The same boils in round figures, for a pan with this much room and a cupboard with this much
// sugar. Earlier boils have first call on the sugar, so ticking one leaves the others as they were.
pub fn round_boils(boils: [Boil], room: Amount, sugar: Amount) -> List<Boil> {
  require boils.all(boil => boil.ingredients.volume() <= room) and least_sugar(boils) <= sugar

  var rounded = List<Boil>(), spare_sugar: Amount = sugar - least_sugar(boils)
  for boil in boils {
    ingredients = round_ingredients(boil.ingredients, room, spare_sugar)
    spare_sugar -= ingredients.sugar - round_down(boil.ingredients.sugar, sugar_step)
    rounded.push(Boil { ..boil, ingredients })
  }

  rounded
}

// What they take if each is rounded down.
pub fn least_sugar(boils: [Boil]) -> Amount {
  boils.sum(boil => round_down(boil.ingredients.sugar, sugar_step))
}

// `spare_sugar` is what she has beyond the least that's needed. Lemon juice goes up first, since a
// step of it takes the least room, and sugar last, since the cupboard may refuse it anyway.
fn round_ingredients(exact: Ingredients, room: Amount, spare_sugar: Amount) -> Ingredients {
  least = Ingredients {
    ..exact,
    sugar: round_down(exact.sugar, sugar_step),
    water: round_down(exact.water, water_step),
    lemon: round_down(exact.lemon, lemon_step),
  }

  var best = least
  best = if_it_fits(Ingredients { ..best, lemon: nearest(exact.lemon, lemon_step) }, room) else best
  best = if_it_fits(Ingredients { ..best, water: nearest(exact.water, water_step) }, room) else best
  sugar = nearest(exact.sugar, sugar_step)
  if sugar - least.sugar > spare_sugar { return best }
  if_it_fits(Ingredients { ..best, sugar }, room) else best
}

fn if_it_fits(ingredients: Ingredients, room: Amount) -> Ingredients? {
  if ingredients.volume() <= room { ingredients } else { none }
}

fn round_down(amount: Amount, step: Amount) -> Amount {
  if amount < step { amount } else { amount / step * step }
}

fn nearest(amount: Amount, step: Amount) -> Amount {
  if amount < step { amount } else { (amount + step / 2) / step * step }
}

// Only its sugar, water and lemon juice differ.
pub spec fn is_rounded_from(boil: Boil, exact: Boil) -> Bool {
  boil.fruit == exact.fruit
    and boil.jars == exact.jars
    and boil.over == exact.over
    and boil.ingredients.base == exact.ingredients.base
    and boil.ingredients.pips == exact.ingredients.pips
}
