// Whether she stays on the plan that she last ticked from, or the rest is planned afresh. A fresh
// plan could move fruit out of boils that she has already weighed out. So she stays if:
// - her pan and sliders are as they were, without which `Answers.basis` gives none,
// - she has the sugar and jars for its boils still to do, and
// - her cupboard is as its ticks left it, or a fresh plan would freeze more.
import ./batch { Batch, Harvest }
import ./boils { Boil }
import ./cupboard { Supplies }
import ./done { Basis, DoneBoil, sugar_in }
import ./freezing { Freezing, freezes_more, is_crumb }
import ./jars { JarSize, empty, filled }
import ./plan { Plan }
import ./recipe { Amount }
import ./rounding { least_sugar, round_boils }

// The plan for her to follow, whose first `done_in_plan` boils are already done.
pub data Chosen { plan: Plan, done_in_plan: Amount }

// `rest` is what the `done` boils leave of her heap, with her present cupboard.
pub fn choose_plan(rest: Batch, done: [DoneBoil], basis: Basis?) -> Chosen {
  proved require if basis is some(kept) {
    kept.done_before <= done.size and kept.batch.pan == rest.pan
  }

  claim if basis is some(kept)
      and stays_on(
        Plan(kept.batch),
        fresh_plan(rest, done),
        done[kept.done_before..],
        kept.cupboard_at_tick(),
        rest,
      ) {
    result.plan == Plan(kept.batch) and result.done_in_plan == done.size - kept.done_before
  } else {
    result.plan == fresh_plan(rest, done) and result.done_in_plan == 0
  }

  // While she has the sugar and jars for that plan, she never freezes more than it did.
  claim if basis is some(kept)
      and Plan(kept.batch) returns plan
      and can_finish(plan, done[kept.done_before..], kept.cupboard_at_tick(), rest) returns true {
    result.plan.fruit_set_aside <= plan.fruit_set_aside
      and Freezing.of(result.plan).juice <= Freezing.of(plan).juice
  }

  // Once a boil is done, less than 100 g or ml only has a boil on the plan that she ticked from.
  claim if not done.is_empty()
      and rest.harvest.base < 100
      and result.done_in_plan < result.plan.boils.size {
    basis is some(kept) and result.plan == Plan(kept.batch)
  }

  kept = basis else return Chosen { plan: fresh_plan(rest, done), done_in_plan: 0 }
  (its_done, at_tick) = (done[kept.done_before..], kept.cupboard_at_tick())
  hers = Chosen { plan: Plan(kept.batch), done_in_plan: its_done.size }
  can_stay = can_finish(hers.plan, its_done, at_tick, rest)

  // This is the usual case, and saves making a fresh plan to compare.
  if can_stay and is_as_ticks_left_it(hers.plan, its_done, at_tick, rest) { return hers }
  fresh = Chosen { plan: fresh_plan(rest, done), done_in_plan: 0 }
  if can_stay and freezes_more(fresh.plan, hers.plan) { hers } else { fresh }
}

// Here and below, `done` has just the done boils that came from `plan`, and `at_tick` is her
// cupboard at her last tick, with those put back.
spec fn stays_on(
  plan: Plan,
  fresh: Plan,
  done: [DoneBoil],
  at_tick: Supplies,
  rest: Batch,
) -> Bool {
  can_finish(plan, done, at_tick, rest)
    and (cupboard_before(plan.boils[..done.size], sugar_in(done), rest) == at_tick
      or fresh.fruit_set_aside > plan.fruit_set_aside
      or Freezing.of(fresh).juice > Freezing.of(plan).juice)
}

// Whether `rest` has the fruit, sugar and jars for the plan's boils still to do.
fn can_finish(plan: Plan, done: [DoneBoil], at_tick: Supplies, rest: Batch) -> Bool {
  if done.size > plan.boils.size { return false }
  to_do = plan.boils[done.size..]
  is_left_by(rest.harvest, plan.batch.harvest, plan.boils[..done.size])
    and has_sugar_for(to_do, plan.batch.pan.room(), at_tick.sugar - sugar_in(done), rest.sugar)
    and has_jars_for(to_do, rest.shelf)
}

// Whether `rest` is just what these planned boils leave of the `whole`.
fn is_left_by(rest: Harvest, whole: Harvest, planned: [Boil]) -> Bool {
  rest.weighed + planned.sum(boil => boil.fruit) == whole.weighed
    and (not rest.has_dripped
      or rest.base + planned.sum(boil => boil.ingredients.base) == whole.base)
}

// She needs what these boils' cards showed, which were rounded for the sugar that her last tick
// left, and not for what she has now.
fn has_sugar_for(boils: [Boil], room: Amount, after_tick: Int, now: Amount) -> Bool {
  // This isn't the rule, but what `round_boils` requires: enough for each boil, rounded down. It's
  // called here with the earlier amount, and by `Progress.new` with the present one.
  if least_sugar(boils) > min(after_tick, now) { return false }
  cards = round_boils(boils, room, after_tick)
  cards.sum(boil => boil.ingredients.sugar) <= now
}

fn has_jars_for(boils: [Boil], shelf: [JarSize]) -> Bool {
  claim result == every size: Int {
    boils.sum(boil => filled(boil.jars, size)) <= empty(shelf, size)
  }

  sizes = Set.of(boils.flat_map(boil => boil.jars).map(jar => jar.size))
  sizes.all(
    size => boils.sum(boil => jars.count_of(boil.jars, size)) <= shelf.count(it => it == size)
  )
}

// Whether nothing but the plan's own ticks and unticks has changed her cupboard.
fn is_as_ticks_left_it(plan: Plan, done: [DoneBoil], at_tick: Supplies, rest: Batch) -> Bool {
  cupboard_before(plan.boils[..done.size], sugar_in(done), rest) == at_tick
}

// Her cupboard with these planned boils put back, so a tick or an untick leaves it the same. The
// jars are the planned ones, so a correction counts as a change. `sugar` is what the ticks took,
// which isn't a round figure if she ticked them before amounts were rounded.
pub fn cupboard_before(planned: [Boil], sugar: Amount, rest: Batch) -> Supplies {
  claim result.sugar == rest.sugar + sugar
  claim every size: Int {
    empty(result.shelf, size)
      == empty(rest.shelf, size) + planned.sum(boil => filled(boil.jars, size))
  }

  var shelf: List<JarSize> = copy rest.shelf
  for at, boil in planned {
    invariant every size: Int {
      empty(shelf, size) == empty(rest.shelf, size) + planned[..at].sum(it => filled(it.jars, size))
    }

    shelf.append(boil.jars.map(jar => jar.size))
  }

  Supplies { sugar: rest.sugar + sugar, shelf: shelf.sorted().reversed() }
}

fn fresh_plan(rest: Batch, done: [DoneBoil]) -> Plan {
  claim if done.is_empty() or rest.harvest.base >= 100 {
    result == Plan(rest)
  } else {
    result.batch == rest and result.boils.is_empty()
  }

  if is_crumb(rest.harvest, done) { Plan.setting_it_all_aside(rest) } else { Plan(rest) }
}
