// Splitting a batch into boils that fit the pan.
import ./batch { Batch }
import ./jars {
  Jar, JarSize, empty, filled, has_one_remainder, is_part_filled, remainder, spoonful,
}
import ./recipe { Amount, Ingredients, Recipe, less_fits_too }

// `fruit` is this boil's share of the heap, as she weighed it. `over` is what goes into no jar.
pub data Boil { fruit: Amount, ingredients: Ingredients, jars: List<Jar>, over: Amount }

pub fn Boil.makes(self) -> Amount { @jars.sum(jar => jar.holds) + @over }

// Shares `base` among as few boils as the pan allows.
pub fn split(batch: Batch, base: Amount) -> List<Boil> {
  claim result.sum(boil => boil.ingredients.base) == base
  claim result.sum(boil => boil.fruit) == batch.harvest.fruit_for(base)
  claim result.sum(boil => boil.ingredients.sugar) * 1000 <= base * batch.recipe.sugar
  claim every boil in result { is_sound(boil, batch) }
  claim every size: Int {
    result.sum(boil => filled(boil.jars, size)) <= empty(batch.shelf, size)
  }

  claim every boil in result { is_all_poured(boil, batch.recipe) }
  claim every at in 0..result.size { fills_all_it_can(result, at, batch.shelf) }
  claim ends_in_jars(result, batch.shelf)
  claim result.size == panfuls(base, batch.recipe.base_that_fits(batch.pan.room()))

  panful = batch.recipe.base_that_fits(batch.pan.room())
  var boils = List<Boil>(), shelf = copy batch.shelf, done: Amount = 0
  while done < base {
    invariant done <= base and boils.sum(boil => boil.ingredients.base) == done
    invariant boils.sum(boil => boil.fruit) == batch.harvest.fruit_for(done)
    invariant boils.sum(boil => boil.ingredients.sugar) * 1000 <= done * batch.recipe.sugar
    invariant every boil in boils { is_sound(boil, batch) }
    invariant every size: Int {
      boils.sum(boil => filled(boil.jars, size)) + empty(shelf, size) == empty(batch.shelf, size)
    }

    invariant every boil in boils { is_all_poured(boil, batch.recipe) }
    invariant every at in 0..boils.size { fills_all_it_can(boils, at, batch.shelf) }
    invariant every boil in boils { has_only_full_jars(boil, shelf) }
    invariant boils.size + panfuls(base - done, panful) == panfuls(base, panful)

    left = base - done
    share = choose_share(batch.recipe, shelf, share_range(left, panful))
    proof less_fits_too(batch.recipe, batch.pan.room(), share)
    boils.push(make_boil(batch, edit shelf, done, share))
    done += share
  }

  jar_what_is_over(boils, edit shelf)
}

// Once every boil has had its full jars, any that are still empty take what each has over.
fn jar_what_is_over(boils: [Boil], edit shelf: List<JarSize>) -> List<Boil> {
  proved require every boil in boils { has_only_full_jars(boil, shelf) }
  claim result.size == boils.size
  claim every at in 0..boils.size { is_same_boil(result[at], boils[at]) }
  claim every size: Int {
    taken(result, size) + empty(shelf, size) == taken(boils, size) + empty(old shelf, size)
  }

  claim every at in 0..boils.size {
    every size: Int {
      taken(result[..at + 1], size) >= taken(boils[..at + 1], size)
    }
  }

  claim have_same_totals(result, boils)
  claim shelf.is_empty() or every boil in result { boil.over <= spoonful }

  var jarred = List<Boil>()
  for done, boil in boils {
    invariant jarred.size == done
    invariant every other in boils { has_only_full_jars(other, shelf) }
    invariant every at in 0..done { is_same_boil(jarred[at], boils[at]) }
    invariant every size: Int {
      taken(jarred, size) + empty(shelf, size)
        == taken(boils[..done], size) + empty(old shelf, size)
    }

    invariant every size: Int { empty(shelf, size) <= empty(old shelf, size) }
    invariant every at in 0..done {
      every size: Int {
        taken(jarred[..at + 1], size) >= taken(boils[..at + 1], size)
      }
    }

    invariant have_same_totals(jarred, boils[..done])
    invariant shelf.is_empty() or every other in jarred { other.over <= spoonful }

    jarred.push(with_smallest_jar(boil, edit shelf))
  }

  jarred
}

fn with_smallest_jar(boil: Boil, edit shelf: List<JarSize>) -> Boil {
  proved require has_only_full_jars(boil, shelf)
  claim is_same_boil(result, boil)
  claim every size: Int {
    filled(result.jars, size) + empty(shelf, size)
        == filled(boil.jars, size) + empty(old shelf, size)
      and empty(shelf, size) <= empty(old shelf, size)
  }

  claim every size in shelf { (old shelf).has(size) }
  claim shelf.size <= old shelf.size
  claim shelf.is_empty() or result.over <= spoonful

  if boil.over <= spoonful { return boil }
  size = shelf.pop() else return boil
  Boil { ..boil, jars: boil.jars + [Jar { size, holds: boil.over }], over: 0 }
}

spec fn taken(boils: [Boil], size: Int) -> Int { boils.sum(boil => filled(boil.jars, size)) }

// What it has over wouldn't fill any jar on the shelf.
spec fn has_only_full_jars(boil: Boil, shelf: [JarSize]) -> Bool {
  (every jar in boil.jars { not is_part_filled(jar) })
    and every size in shelf { boil.over + spoonful < size }
}

spec fn is_same_boil(now: Boil, was: Boil) -> Bool {
  now.ingredients == was.ingredients
    and now.jars.sum(jar => jar.holds) + now.over == was.jars.sum(jar => jar.holds) + was.over
    and remainder(now.jars, now.over) == remainder(was.jars, was.over)
    and has_one_remainder(now.jars, now.over)
}

spec fn have_same_totals(now: [Boil], was: [Boil]) -> Bool {
  now.sum(boil => boil.fruit) == was.sum(boil => boil.fruit)
    and now.sum(boil => boil.ingredients.base) == was.sum(boil => boil.ingredients.base)
    and now.sum(boil => boil.ingredients.sugar) == was.sum(boil => boil.ingredients.sugar)
}

spec fn panfuls(base: Int, panful: Int) -> Int { (base + panful - 1) / max(panful, 1) }

// A boil has something in it, keeps to the recipe, and stays below the fill line.
pub spec fn is_sound(boil: Boil, batch: Batch) -> Bool {
  boil.ingredients.base > 0
    and boil.ingredients == batch.recipe.ingredients(boil.ingredients.base)
    and boil.ingredients.volume() <= batch.pan.room()
}

// Its jars and what's over come to what the recipe makes of its base.
pub spec fn is_all_poured(boil: Boil, recipe: Recipe) -> Bool {
  boil.jars.sum(jar => jar.holds) + boil.over == recipe.yield_of(boil.ingredients.base)
    and has_one_remainder(boil.jars, boil.over)
}

// What remains of the boil at `at` wouldn't fill any jar that's still empty once it's poured.
pub spec fn fills_all_it_can(boils: [Boil], at: Int, shelf: [JarSize]) -> Bool {
  require 0 <= at < boils.size

  every size: Int {
    boils[..at + 1].sum(boil => filled(boil.jars, size)) == empty(shelf, size)
      or remainder(boils[at].jars, boils[at].over) + spoonful < size
  }
}

pub spec fn ends_in_jars(boils: [Boil], shelf: [JarSize]) -> Bool {
  (every boil in boils { boil.over <= spoonful }) or every size: Int {
    boils.sum(boil => filled(boil.jars, size)) == empty(shelf, size)
  }
}

// `done` is the base that's in earlier boils.
fn make_boil(batch: Batch, edit shelf: List<JarSize>, done: Amount, share: Amount) -> Boil {
  claim result.ingredients == batch.recipe.ingredients(share)
  claim result.fruit == batch.harvest.fruit_for(done + share) - batch.harvest.fruit_for(done)
  claim every size: Int {
    filled(result.jars, size) + empty(shelf, size) == empty(old shelf, size)
  }

  claim is_all_poured(result, batch.recipe)
  claim has_only_full_jars(result, shelf) and every size in shelf { (old shelf).has(size) }
  claim every size: Int {
    empty(shelf, size) == 0 or remainder(result.jars, result.over) + spoonful < size
  }

  pouring = jars.pour(edit shelf, batch.recipe.yield_of(share))
  Boil {
    // A difference of running totals loses no gram to rounding.
    fruit: batch.harvest.fruit_for(done + share) - batch.harvest.fruit_for(done),
    ingredients: batch.recipe.ingredients(share),
    jars: pouring.jars,
    over: pouring.over,
  }
}

type ShareRange { least: Amount, even: Amount, most: Amount } where least <= even <= most

// The shares of `left` that the next boil could take, so that neither it nor any later one
// gets more than a panful, or so little that it would scorch.
fn share_range(left: Amount, panful: Amount) -> ShareRange {
  require left > 0 and panful > 0
  claim result.least > 0 and result.most <= min(left, panful)
  claim every share in result.least..=result.most {
    panfuls(left - share, panful) == panfuls(left, panful) - 1
  }

  if left <= panful { return ShareRange { least: left, even: left, most: left } }
  later = (left - 1) / panful
  shallowest = panful / 3
  least = max(shallowest, left - later * panful)
  most = min(panful, left - shallowest)
  ShareRange { least, even: (left / (later + 1)).clamp(least, most), most }
}

// Prefers a share that fills whole jars, since a part-filled jar can't wait for the next boil.
fn choose_share(recipe: Recipe, shelf: List<JarSize>, range: ShareRange) -> Amount {
  claim range.least <= result <= range.most

  (below, above) = jars.whole_jars_around(shelf, recipe.yield_of(range.even))
  [recipe.base_to_make(below), recipe.base_to_make(above)]
      .map(share => share.clamp(range.least, range.most))
      .filter(share => jars.is_whole_jars(shelf, recipe.yield_of(share)))
      .min_by(share => (share - range.even).abs())
    else range.even
}
