// How far she has got with a heap: the boils that are done, and those still to do.
import ./answers { Answers }
import ./batch { Batch }
import ./boils { Boil }
import ./cupboard { Supplies }
import ./done { Basis, DoneBoil, base_in, fruit_in, sugar_in }
import ./entries { Entry }
import ./freezing { Freezing, freezes_more, is_crumb }
import ./jars { JarSize, empty, filled }
import ./kitchen { is_her_shelf }
import ./plan { Plan }
import ./recipe { Amount }
import ./rounding { is_rounded_from, least_sugar, round_boils }

// `rest` is what the done boils leave of her heap, with her present supplies. `plan` is the one
// that she's working through, whose first `passed` boils are among the done ones. `to_do` has its
// other boils, in round figures.
pub type Progress {
  pub readonly done: List<DoneBoil>,
  pub readonly rest: Batch,
  pub readonly plan: Plan,
  pub readonly passed: Amount,
  pub readonly to_do: List<Boil>,
}
  claim @passed <= @done.size and @passed <= @plan.boils.size
  claim @to_do.size == @plan.boils.size - @passed
  claim every at, boil in @to_do { is_rounded_from(boil, @plan.boils[@passed + at]) }
  // Their sugar, water and lemon juice are round figures, and less than a step from her recipe's.
  claim every boil in @to_do { rounding.is_in_round_figures(boil.ingredients) }
  claim every boil in @to_do {
    rounding.keeps_close_to(boil.ingredients, @plan.batch.recipe)
  }
  claim every at, boil in @to_do {
    rounding.goes_down_only_if_it_must(
      boil.ingredients,
      @plan.boils[@passed + at].ingredients,
      @rest.pan.room(),
      @rest.sugar - @to_do.sum(it => it.ingredients.sugar),
    )
  }
  // All that's left is either in a boil still to do, or set aside.
  claim @to_do.sum(boil => boil.fruit) + @plan.fruit_set_aside == @rest.harvest.weighed
  claim if @rest.harvest.has_dripped {
    @plan.batch.harvest.base - @plan.boils.sum(boil => boil.ingredients.base)
      == @rest.harvest.base - @to_do.sum(boil => boil.ingredients.base)
  }
  // Unless it's a crumb, base is only set aside for lack of supplies.
  claim is_crumb(@rest.harvest, @done)
    or @plan.batch.runs_short()
    or @plan.fruit_used == @plan.batch.harvest.source
  // Those boils fit her present pan, and need no more sugar or jars than she has left.
  claim @plan.batch.pan == @rest.pan
  claim every boil in @to_do { boil.ingredients.volume() <= @rest.pan.room() }
  claim @to_do.sum(boil => boil.ingredients.sugar) <= @rest.sugar
  claim every size: Int {
    @to_do.sum(boil => filled(boil.jars, size)) <= empty(@rest.shelf, size)
  }

// It's none while a question is still open.
pub fn Progress.of(given: Answers) -> Progress? {
  spec heap = given.heap()
  claim match given.batch() {
    some(rest) => identical(result, some(Progress(rest, heap.done, given.basis())))
    none => result is none
  }

  claim if result is some(so_far) { given.batch() == so_far.rest and so_far.done == heap.done }
  claim if result is some(so_far) {
    Entry.sugar.read(given.kitchen.sugar) == so_far.rest.sugar
      and is_her_shelf(so_far.rest.shelf, given.kitchen)
      and given.kitchen.pan.read() == so_far.rest.pan
      and given.fruit is not none
  }

  // The fruit in done boils, in boils still to do and set aside adds up to her heap.
  claim if result is some(so_far) {
    Entry.fruit.read(heap.weight)
      == fruit_in(heap.done) + so_far.to_do.sum(boil => boil.fruit) + so_far.plan.fruit_set_aside
  }

  // So does the juice that's boiled, to be boiled and to be frozen, to what she measured.
  claim if result is some(so_far)
      and heap.preserve == :jelly
      and heap.jelly.juice == :measured
      and Freezing.of(so_far.plan) returns frozen {
    Entry.juice.read(heap.jelly.measured)
      == base_in(heap.done) + so_far.to_do.sum(boil => boil.ingredients.base) + frozen.juice
  }

  // Even a plan that she stays on is by her present pan and sliders.
  claim if result is some(so_far) {
    given.would_give(so_far.plan.batch, heap.done[..heap.done.size - so_far.passed])
  }

  made = Progress(try given.batch(), given.heap().done, given.basis())
  prove given.would_give(made.plan.batch, heap.done[..heap.done.size - made.passed])
  prove made.plan.batch.harvest.has_dripped == made.rest.harvest.has_dripped
  made
}

// Planning the rest afresh could move fruit out of boils that she has already weighed out. So while
// she can finish the plan that's made from `basis`, she stays on it, unless her cupboard has
// changed since her last tick and a fresh plan would freeze no more.
pub fn Progress.new(rest: Batch, done: List<DoneBoil>, basis: Basis?) -> Progress {
  proved require if basis is some(kept) {
    kept.done_before <= done.size and kept.batch.pan == rest.pan
  }

  claim result.rest == rest and result.done == done
  claim if basis is some(kept)
      and stays_on(
        Plan(kept.batch),
        fresh_plan(rest, done),
        done[kept.done_before..],
        kept.cupboard_at_tick(),
        rest,
      ) {
    result.plan == Plan(kept.batch) and result.passed == done.size - kept.done_before
  } else {
    result.plan == fresh_plan(rest, done) and result.passed == 0
  }

  // While she has the sugar and jars for that plan, she never freezes more than it did.
  claim if basis is some(kept)
      and Plan(kept.batch) returns plan
      and can_finish(
        plan,
        done[kept.done_before..],
        kept.cupboard_at_tick().sugar,
        rest,
      ) returns true {
    result.plan.fruit_set_aside <= plan.fruit_set_aside
      and Freezing.of(result.plan).juice <= Freezing.of(plan).juice
  }

  // Once a boil is done, less than 100 g or ml only has a boil on the plan that she ticked from.
  claim if not done.is_empty() and rest.harvest.base < 100 and not result.to_do.is_empty() {
    basis is some(kept) and result.plan == Plan(kept.batch)
  }

  kept = basis else return planned_afresh(rest, done)
  plan = Plan(kept.batch)
  ticked = done[kept.done_before..]
  cupboard = kept.cupboard_at_tick()
  if not can_finish(plan, ticked, cupboard.sugar, rest) { return planned_afresh(rest, done) }
  if cupboard_before(plan.boils[..ticked.size], sugar_in(ticked), rest) != cupboard {
    fresh = planned_afresh(rest, done)
    if not freezes_more(fresh.plan, plan) { return fresh }
  }

  to_do = round_boils(plan.boils[ticked.size..], rest.pan.room(), rest.sugar)
  Progress { done, rest, plan, passed: ticked.size, to_do }
}

spec fn stays_on(
  plan: Plan,
  fresh: Plan,
  ticked: [DoneBoil],
  cupboard: Supplies,
  rest: Batch,
) -> Bool {
  can_finish(plan, ticked, cupboard.sugar, rest)
    and (cupboard_before(plan.boils[..ticked.size], sugar_in(ticked), rest) == cupboard
      or fresh.fruit_set_aside > plan.fruit_set_aside
      or Freezing.of(fresh).juice > Freezing.of(plan).juice)
}

fn fresh_plan(rest: Batch, done: [DoneBoil]) -> Plan {
  claim if done.is_empty() or rest.harvest.base >= 100 {
    result == Plan(rest)
  } else {
    result.batch == rest and result.boils.is_empty()
  }

  if is_crumb(rest.harvest, done) { Plan.setting_it_all_aside(rest) } else { Plan(rest) }
}

fn planned_afresh(rest: Batch, done: List<DoneBoil>) -> Progress {
  plan = fresh_plan(rest, done)
  Progress {
    done,
    rest,
    plan,
    passed: 0,
    to_do: round_boils(plan.boils, rest.pan.room(), rest.sugar),
  }
}

// Whether `rest` has the fruit, sugar and jars for the boils of `plan` that follow these. `sugar`
// is what she had for the whole plan, which decided how their cards were rounded.
fn can_finish(plan: Plan, ticked: [DoneBoil], sugar: Amount, rest: Batch) -> Bool {
  if ticked.size > plan.boils.size { return false }
  (passed, to_do) = (plan.boils[..ticked.size], plan.boils[ticked.size..])
  sugar_left = sugar - sugar_in(ticked)
  if least_sugar(to_do) > min(sugar_left, rest.sugar) { return false }
  cards = round_boils(to_do, plan.batch.pan.room(), sugar_left)
  rest.harvest.weighed + passed.sum(boil => boil.fruit) == plan.batch.harvest.weighed
    and (not rest.harvest.has_dripped
      or rest.harvest.base + passed.sum(boil => boil.ingredients.base) == plan.batch.harvest.base)
    and cards.sum(boil => boil.ingredients.sugar) <= rest.sugar
    and has_jars_for(to_do, rest.shelf)
}

fn has_jars_for(boils: [Boil], shelf: [JarSize]) -> Bool {
  claim result == every size: Int {
    boils.sum(boil => filled(boil.jars, size)) <= empty(shelf, size)
  }

  sizes = Set.of(boils.flat_map(boil => boil.jars).map(jar => jar.size))
  sizes.all(
    size => boils.sum(boil => jars.count_of(boil.jars, size)) <= shelf.count(it => it == size)
  )
}

// Her cupboard with these boils put back, so a tick or an untick leaves it the same. `sugar` is
// what their ticks took, which isn't a round figure if she ticked them before amounts were rounded.
fn cupboard_before(ticked: [Boil], sugar: Amount, rest: Batch) -> Supplies {
  claim result.sugar == rest.sugar + sugar
  claim every size: Int {
    empty(result.shelf, size)
      == empty(rest.shelf, size) + ticked.sum(boil => filled(boil.jars, size))
  }

  var shelf: List<JarSize> = copy rest.shelf
  for at, boil in ticked {
    invariant every size: Int {
      empty(shelf, size) == empty(rest.shelf, size) + ticked[..at].sum(it => filled(it.jars, size))
    }

    shelf.append(boil.jars.map(jar => jar.size))
  }

  Supplies { sugar: rest.sugar + sugar, shelf: shelf.sorted().reversed() }
}

pub fn Progress.basis(self) -> Basis {
  done_before = @done.size - @passed
  cupboard = cupboard_before(@plan.boils[..@passed], sugar_in(@done[done_before..]), @rest)
  Basis { batch: @plan.batch, done_before, cupboard }
}

pub fn Progress.all_boils(self) -> List<Boil> { @done.map(it => it.boil) + @to_do }
pub fn Progress.weighed(self) -> Amount { fruit_in(@done) + @rest.harvest.weighed }

pub fn Progress.fruit_used(self) -> Amount {
  claim result + @plan.fruit_set_aside == @weighed()

  fruit_in(@done) + @fruit_to_do()
}

pub fn Progress.fruit_to_do(self) -> Amount { @to_do.sum(boil => boil.fruit) }
pub fn Progress.base_to_do(self) -> Amount { @to_do.sum(boil => boil.ingredients.base) }
pub fn Progress.sugar_to_do(self) -> Amount { @to_do.sum(boil => boil.ingredients.sugar) }
