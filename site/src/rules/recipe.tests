const jam = Recipe { sugar: 800, water: 100, lemon: 30, percent_boiled_off: 25 }

test "ingredients are scaled to the base, and rounded down" {
  expect jam.ingredients(1501) == Ingredients { base: 1501, sugar: 1200, water: 150, lemon: 45 }
}

test "a jam is at its fullest once the sugar is in" {
  expect jam.ingredients(1000).volume() == 1000 + 30 + 50 + 500
}

test "a watery marmalade is at its fullest before it has simmered" {
  expect Ingredients { base: 1000, sugar: 800, water: 3000, lemon: 0 }.volume() == 4000
}

test "the yield is what's left after boiling" {
  expect jam.yield_of(2000) == 2370
  expect jam.base_to_make(2370) == 2000
  expect jam.base_to_make(2369) == 1999
}

test "a pan takes as much base as fits" {
  expect jam.base_that_fits(3160) == 2000
  expect jam.base_that_fits(3159) == 1999
}

test "what's said to be needed is just enough" (recipe: Recipe, less: u16) {
  base = Int(less) + 1
  expect recipe.base_for_sugar(recipe.sugar_needed(base)) >= base
  expect recipe.base_for_sugar(recipe.sugar_needed(base) - 1) < base
  expect recipe.base_to_make(recipe.room_needed(base)) >= base
  expect recipe.base_to_make(recipe.room_needed(base) - 1) < base
}
