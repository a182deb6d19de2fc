const plenty = 1_000_000

// A kilo of fruit, with this sugar, water and lemon juice.
fn boil_of(amounts: (Int, Int, Int)) -> Boil {
  (sugar, water, lemon) = amounts
  ingredients = Ingredients { base: 1000, sugar, water, lemon }
  Boil { fruit: 1000, ingredients, jars: [], over: 1200 }
}

fn rounded(amounts: (Int, Int, Int), room: Amount = plenty, sugar: Amount = plenty) -> Boil {
  round_boils([boil_of(amounts)], room, sugar)[0]
}

test "sugar, water and lemon juice each go to the nearest round figure, with a half going up" {
  expect rounded((1014, 124, 37)) == boil_of((1010, 120, 35))
  expect rounded((1015, 125, 38)) == boil_of((1020, 130, 40))
  expect rounded((1010, 120, 35)) == boil_of((1010, 120, 35))
}

test "less than one step isn't rounded" {
  for amounts in [(9, 9, 4), (1, 1, 1), (0, 0, 0)] { expect rounded(amounts) == boil_of(amounts) }

  expect rounded((11, 11, 6)) == boil_of((10, 10, 5))
}

// Rounded down, it takes 1,000 + 35 + 60 + 500 ml. A step of lemon juice or of water adds 5 ml, and
// one of sugar adds a little over 6 ml.
test "as many amounts are rounded up as the pan has room for" {
  expect rounded((805, 125, 38), room: 1612) == boil_of((810, 130, 40))
  expect rounded((805, 125, 38), room: 1611) == boil_of((800, 130, 40))
  expect rounded((805, 125, 38), room: 1604) == boil_of((800, 120, 40))
  expect rounded((800, 120, 38), room: 1599) == boil_of((800, 120, 35))
}

test "sugar still goes up in a boil that's at its fullest before the sugar is in" {
  expect rounded((405, 2995, 0), room: 3995) == boil_of((410, 2990, 0))
}

test "when there's only the sugar for some boils to be rounded up, the earlier ones are" {
  boils = [1016, 1014, 1019, 1015].map(sugar => boil_of((sugar, 0, 0)))
  for (sugar, expected) in [
    (4070, [1020, 1010, 1020, 1020]),
    (4069, [1020, 1010, 1020, 1010]),
    (4059, [1020, 1010, 1010, 1010]),
    (4040, [1010, 1010, 1010, 1010]),
  ] {
    expect round_boils(boils, plenty, sugar).map(boil => Int(boil.ingredients.sugar)) == expected
  }

  expect round_boils([], plenty, 0).is_empty()
}

test "sugar that one boil has no room for is there for the next" {
  boils = [boil_of((1016, 0, 0)), boil_of((806, 0, 0))]
  expect round_boils(boils, 1635, 1822) == [boil_of((1010, 0, 0)), boil_of((810, 0, 0))]
}

test "once the first boil has taken its sugar, the others round as they did" (
  amounts: List<(u16, u8, u8)>,
  spare_sugar: u8,
) {
  boils = amounts.map(((sugar, water, lemon)) => boil_of((Int(sugar), Int(water), Int(lemon))))
  room = boils.map(boil => boil.ingredients.volume()).max() else return
  sugar = least_sugar(boils) + spare_sugar % 40
  all = round_boils(boils, room, sugar)
  expect round_boils(boils[1..], room, sugar - all[0].ingredients.sugar) == all[1..]
}
