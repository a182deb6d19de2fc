// How far she has got with a heap: the boils that are done, and those still to do.
import ./answers { Answers }
import ./batch { Batch }
import ./boils { Boil }
import ./done { Basis, DoneBoil, fruit_in }
import ./jars { JarSize, empty, filled }
import ./plan { Plan }
import ./recipe { Amount }

// `rest` is what the done boils leave of her heap, with her present supplies. `plan` is the one that
// she's working through, whose first `passed` boils are among the done ones.
pub type Progress {
  pub readonly done: List<DoneBoil>,
  pub readonly rest: Batch,
  pub readonly plan: Plan,
  pub readonly passed: Amount,
  pub readonly to_do: List<Boil>,
}
  claim @passed <= @done.size and @passed <= @plan.boils.size and @to_do == @plan.boils[@passed..]
  // All that's left is either in a boil still to do, or set aside.
  claim @to_do.sum(boil => boil.fruit) + @plan.fruit_set_aside == @rest.harvest.weighed
  // Those boils fit her present pan, and need no more sugar or jars than she has left.
  claim @plan.batch.pan == @rest.pan
  claim every boil in @to_do { boil.ingredients.volume() <= @rest.pan.room() }
  claim @to_do.sum(boil => boil.ingredients.sugar) <= @rest.sugar
  claim every size: Int {
    @to_do.sum(boil => filled(boil.jars, size)) <= empty(@rest.shelf, size)
  }

// It's none while a question is still open.
pub fn Progress.of(given: Answers) -> Progress? {
  rest = try given.batch()
  done = given.heap().done
  if plan_under_way(given, rest) is some((plan, passed)) {
    return Progress { done, rest, plan, passed, to_do: plan.boils[passed..] }
  }

  plan = Plan(rest)
  Progress { done, rest, plan, passed: 0, to_do: plan.boils }
}

// Planning the rest afresh could move a few grams between boils that she has already weighed out. So
// she stays on the plan that she last ticked from, if nothing but its ticks has changed. This also
// returns how many of its boils she has ticked.
fn plan_under_way(given: Answers, rest: Batch) -> (Plan, Amount)? {
  heap = given.heap()
  basis = try heap.basis
  if basis.done_before >= heap.done.size { return none }
  by_now = try given.batch_after(heap.done[..basis.done_before])
  if basis.batch != Batch { ..by_now, sugar: basis.batch.sugar, shelf: basis.batch.shelf } {
    return none
  }

  plan = Plan(basis.batch)
  passed = heap.done.size - basis.done_before
  if passed <= plan.boils.size and leaves(plan.batch, plan.boils[..passed], rest) {
    (plan, passed)
  } else {
    none
  }
}

// Whether `rest` has just the fruit, sugar and jars that these boils leave of `batch`.
fn leaves(batch: Batch, ticked: [Boil], rest: Batch) -> Bool {
  var shelf: List<JarSize> = copy rest.shelf
  for boil in ticked {
    for jar in boil.jars { shelf.push(jar.size) }
  }

  rest.harvest.weighed + ticked.sum(boil => boil.fruit) == batch.harvest.weighed
    and rest.sugar + ticked.sum(boil => boil.ingredients.sugar) == batch.sugar
    and shelf.sorted().reversed() == batch.shelf
}

pub fn Progress.basis(self) -> Basis {
  Basis { batch: @plan.batch, done_before: @done.size - @passed }
}

pub fn Progress.all_boils(self) -> List<Boil> { @done.map(it => it.boil) + @to_do }
pub fn Progress.weighed(self) -> Amount { fruit_in(@done) + @rest.harvest.weighed }
pub fn Progress.fruit_used(self) -> Amount { fruit_in(@done) + @fruit_to_do() }
pub fn Progress.fruit_to_do(self) -> Amount { @to_do.sum(boil => boil.fruit) }
pub fn Progress.base_to_do(self) -> Amount { @to_do.sum(boil => boil.ingredients.base) }
pub fn Progress.sugar_to_do(self) -> Amount { @to_do.sum(boil => boil.ingredients.sugar) }

// The batch that says why some is held back. That's the rest, so that fetching what it lacks is
// enough. But a tick's rounding can make up a gram that her plan lacked, or lose one that it had.
pub fn Progress.shortfall(self) -> Batch {
  if @plan.batch.runs_short() and @rest.runs_short() { @rest } else { @plan.batch }
}
