import ./batch { Harvest }
import ./freezing { Freezing }
import ./jars { Jar, JarSize }
import ./pan { Pan }
import ./recipe { Recipe }

// A kilo of this base takes 1,500 ml of the pan, and makes 1,200 ml. A panful is 1,600 g.
fn plums(sugar: Amount = 9000, shelf: List<JarSize> = List.filled(20, 300)) -> Batch {
  Batch {
    harvest: Harvest { weighed: 4000, source: 4000, base: 3600 },
    recipe: Recipe { sugar: 800, water: 0, lemon: 0, percent_boiled_off: 20 },
    sugar,
    shelf,
    pan: Pan { capacity: 6000, fill_percent: 40 },
  }
}

fn bases(plan: Plan) -> List<Int> { plan.boils.map(boil => Int(boil.ingredients.base)) }
fn Plan.sugar_used(self) -> Amount { @boils.sum(boil => boil.ingredients.sugar) }
fn Plan.jars(self) -> List<Jar> { @boils.flat_map(boil => boil.jars) }

test "boils are sized to fill whole jars, so only the last has one part filled" {
  plan = Plan(plums())
  expect bases(plan) == [1250, 1250, 1100]
  expect plan.boils.map(boil => Int(boil.fruit)) == [1388, 1389, 1223]
  expect plan.jars().map(jar => Int(jar.holds)) == List.filled(14, 300) + [120]
  expect plan.fruit_set_aside == 0 and plan.sugar_used() == 2880
}

// Half of this makes 984 ml, which is just short of two big jars.
test "boils are sized to fill whole jars when she has two sizes" {
  var batch = plums(shelf: List.filled(6, 500))
  batch.shelf.grow_by(12, 190)
  batch.harvest = Harvest { weighed: 1640, source: 1640, base: 1640 }
  expect Plan(batch).boils[0].jars == [Jar { size: 500, holds: 500 }, Jar { size: 500, holds: 499 }]
}

test "fruit is set aside when the sugar runs short" {
  plan = Plan(plums(sugar: 1440))
  expect plan.fruit_used == 2000 and plan.fruit_set_aside == 2000
  expect plan.batch.missing_sugar() == 1440 and plan.batch.missing_room() == 0
}

test "fruit is set aside when the jars run short" {
  plan = Plan(plums(shelf: [540, 300, 240]))
  expect plan.fruit_used == 1000 and plan.fruit_set_aside == 3000
  expect plan.jars().count(jar => jar.is_full()) == 3
  expect plan.batch.missing_sugar() == 0 and plan.batch.missing_room() == 3240
}

test "no jam goes in a dish while a jar stands empty all day" {
  var batch = plums(shelf: List.filled(11, 500))
  batch.shelf.grow_by(4, 370)
  batch.harvest = Harvest { weighed: 7900, source: 7900, base: 7900 }
  batch.recipe = Recipe { sugar: 800, water: 100, lemon: 0, percent_boiled_off: 25 }
  plan = Plan(batch)
  expect plan.jars().size == 15 and plan.boils.count(boil => boil.over > 10) == 1
}

test "with no jars, or next to no sugar, it's all set aside" {
  for batch in [plums(shelf: []), plums(sugar: 0), plums(sugar: 79)] {
    expect Plan(batch).boils.is_empty() and Plan(batch).fruit_set_aside == 4000
  }

  expect bases(Plan(plums(sugar: 80))) == [100]
}

test "a gram over a panful makes two fair boils, and not a full one and a drop" {
  full = Batch { ..plums(), harvest: Harvest { weighed: 1600, source: 1600, base: 1600 } }
  expect bases(Plan(full)) == [1600]
  over = Batch { ..plums(), harvest: Harvest { weighed: 1601, source: 1601, base: 1601 } }
  expect bases(Plan(over)) == [750, 851]
}

test "a single gram is boiled, and a harvest with nothing left has no boils" {
  expect bases(Plan(Batch { ..plums(), harvest: Harvest { weighed: 1, source: 1, base: 1 } }))
    == [1]
  spent = Harvest { weighed: 500, source: 0, base: 0, has_dripped: true }
  plan = Plan(Batch { ..plums(), harvest: spent })
  expect plan.boils.is_empty() and Freezing.of(plan) == Freezing { whole: 500 }
}

test "no boil is a scraping, and there's room in the jars for all that's made" (
  recipe: Recipe,
  pan: Pan,
  sugar: u16,
  sizes: List<JarSize>,
) {
  shelf = (sizes + sizes + sizes).sorted().reversed()
  plan = Plan(Batch { ..plums(sugar: Int(sugar), shelf: shelf), recipe, pan })
  expect plan.boils.sum(boil => boil.makes()) <= shelf.sum()
  for boil in plan.boils {
    expect boil.makes() == recipe.yield_of(boil.ingredients.base)
    expect plan.boils.size == 1 or boil.ingredients.volume() * 4 > pan.room()
  }
}
