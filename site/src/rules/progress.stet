// How far she has got with a heap: the boils that are done, and those still to do.
import ./answers { Answers }
import ./batch { Batch, has_supplies_for }
import ./boils { Boil }
import ./done { Basis, DoneBoil, base_in, fruit_in, sugar_in }
import ./entries { Entry }
import ./freezing { Freezing, is_crumb }
import ./jars { empty, filled }
import ./kitchen { is_her_shelf }
import ./plan { Plan }
import ./recipe { Amount }
import ./rounding { is_rounded_from, round_boils }
import ./staying { Chosen, choose_plan, cupboard_before }

// `rest` is what the done boils leave of her heap, with her present cupboard. `plan` is the one
// that she's working through, whose first `done_in_plan` boils are among the done ones. `to_do` has
// its other boils, in round figures.
pub type Progress {
  pub readonly done: List<DoneBoil>,
  pub readonly rest: Batch,
  pub readonly plan: Plan,
  pub readonly done_in_plan: Amount,
  pub readonly to_do: List<Boil>,
}
  claim @done_in_plan <= @done.size and @done_in_plan <= @plan.boils.size
  claim @to_do.size == @plan.boils.size - @done_in_plan
  claim every at, boil in @to_do { is_rounded_from(boil, @plan.boils[@done_in_plan + at]) }
  // Their sugar, water and lemon juice are round figures, and less than a step from her recipe's.
  claim every boil in @to_do { rounding.is_in_round_figures(boil.ingredients) }
  claim every boil in @to_do {
    rounding.keeps_close_to(boil.ingredients, @plan.batch.recipe)
  }
  claim every at, boil in @to_do {
    rounding.goes_down_only_if_it_must(
      boil.ingredients,
      @plan.boils[@done_in_plan + at].ingredients,
      @rest.pan.room(),
      @rest.sugar - @to_do.sum(it => it.ingredients.sugar),
    )
  }
  // All that's left is either in a boil still to do, or set aside.
  claim @to_do.sum(boil => boil.fruit) + @plan.fruit_set_aside == @rest.harvest.weighed
  claim if @rest.harvest.has_dripped {
    @plan.batch.harvest.base - @plan.boils.sum(boil => boil.ingredients.base)
      == @rest.harvest.base - @to_do.sum(boil => boil.ingredients.base)
  }
  // Unless it's a crumb, base is only set aside for lack of supplies.
  claim is_crumb(@rest.harvest, @done)
    or not has_supplies_for(@plan.batch, @plan.batch.harvest.base)
    or @plan.fruit_used == @plan.batch.harvest.source
  // Those boils fit her present pan, and need no more sugar or jars than she has left.
  claim @plan.batch.pan == @rest.pan
  claim every boil in @to_do { boil.ingredients.volume() <= @rest.pan.room() }
  claim @to_do.sum(boil => boil.ingredients.sugar) <= @rest.sugar
  claim every size: Int {
    @to_do.sum(boil => filled(boil.jars, size)) <= empty(@rest.shelf, size)
  }

// It's none while a question is still open.
pub fn Progress.of(given: Answers) -> Progress? {
  spec heap = given.heap()
  claim match given.batch() {
    some(rest) => identical(result, some(Progress(rest, heap.done, given.basis())))
    none => result is none
  }

  claim if result is some(so_far) { given.batch() == so_far.rest and so_far.done == heap.done }
  claim if result is some(so_far) {
    Entry.sugar.read(given.kitchen.sugar) == so_far.rest.sugar
      and is_her_shelf(so_far.rest.shelf, given.kitchen)
      and given.kitchen.pan.read() == so_far.rest.pan
      and given.fruit is not none
  }

  // The fruit in done boils, in boils still to do and set aside adds up to her heap.
  claim if result is some(so_far) {
    Entry.fruit.read(heap.weight)
      == fruit_in(heap.done) + so_far.to_do.sum(boil => boil.fruit) + so_far.plan.fruit_set_aside
  }

  // So does the juice that's boiled, to be boiled and to be frozen, to what she measured.
  claim if result is some(so_far)
      and heap.preserve == :jelly
      and heap.jelly.juice == :measured
      and Freezing.of(so_far.plan) returns frozen {
    Entry.juice.read(heap.jelly.measured)
      == base_in(heap.done) + so_far.to_do.sum(boil => boil.ingredients.base) + frozen.juice
  }

  // Even a plan that she stays on is by her present pan and sliders.
  claim if result is some(so_far) {
    given.would_give(so_far.plan.batch, heap.done[..heap.done.size - so_far.done_in_plan])
  }

  made = Progress(try given.batch(), given.heap().done, given.basis())
  prove given.would_give(made.plan.batch, heap.done[..heap.done.size - made.done_in_plan])
  prove made.plan.batch.harvest.has_dripped == made.rest.harvest.has_dripped
  made
}

pub fn Progress.new(rest: Batch, done: List<DoneBoil>, basis: Basis?) -> Progress {
  proved require if basis is some(kept) {
    kept.done_before <= done.size and kept.batch.pan == rest.pan
  }

  claim result.rest == rest and result.done == done
  claim Chosen { plan: result.plan, done_in_plan: result.done_in_plan }
    == choose_plan(rest, done, basis)

  Chosen { plan, done_in_plan } = choose_plan(rest, done, basis)
  to_do = round_boils(plan.boils[done_in_plan..], rest.pan.room(), rest.sugar)
  Progress { done, rest, plan, done_in_plan, to_do }
}

// What a tick remembers of her plan, so that she can stay on it.
pub fn Progress.basis(self) -> Basis {
  done_before = @done.size - @done_in_plan
  cupboard = cupboard_before(@plan.boils[..@done_in_plan], sugar_in(@done[done_before..]), @rest)
  Basis { batch: @plan.batch, done_before, cupboard }
}

pub fn Progress.all_boils(self) -> List<Boil> { @done.map(it => it.boil) + @to_do }
pub fn Progress.weighed(self) -> Amount { fruit_in(@done) + @rest.harvest.weighed }

pub fn Progress.fruit_used(self) -> Amount {
  claim result + @plan.fruit_set_aside == @weighed()

  fruit_in(@done) + @fruit_to_do()
}

pub fn Progress.fruit_to_do(self) -> Amount { @to_do.sum(boil => boil.fruit) }
pub fn Progress.base_to_do(self) -> Amount { @to_do.sum(boil => boil.ingredients.base) }
pub fn Progress.sugar_to_do(self) -> Amount { @to_do.sum(boil => boil.ingredients.sugar) }
