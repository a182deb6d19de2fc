// What a plan sets aside for the freezer, why, and whether more supplies would get it boiled.
import ./answers { Answers }
import ./batch { Harvest, least_worth_boiling }
import ./done { DoneBoil }
import ./entries { Entry }
import ./jars
import ./plan { Plan }
import ./progress { Progress }
import ./recipe { Amount }

// `whole` is fruit as she weighed it, and `juiced` is the fruit that the `juice` came from.
pub data Freezing { whole: Amount, juice: Amount = 0, juiced: Amount = 0 }

// Fruit that has already dripped can only be frozen as juice.
pub fn Freezing.of(plan: Plan) -> Freezing {
  claim result.whole + result.juiced == plan.fruit_set_aside
  claim (result.juice > 0) == (result.juiced > 0)

  // She's never told to freeze fruit that she has simmered, or juice that isn't in her jug.
  claim if plan.batch.harvest.has_dripped {
    result.whole + plan.batch.harvest.source == plan.batch.harvest.weighed
      and result.juice + plan.base_used() == plan.batch.harvest.base
  } else {
    result.juice == 0
  }

  harvest = plan.batch.harvest
  if not harvest.has_dripped { return Freezing { whole: plan.fruit_set_aside } }
  Freezing {
    whole: harvest.weighed - harvest.source,
    juice: harvest.base - plan.base_used(),
    juiced: harvest.source - plan.fruit_used,
  }
}

// A gram of fruit gives up to 4 ml of juice, so there can be more juice for the same fruit.
pub fn freezes_more(plan: Plan, other: Plan) -> Bool {
  plan.fruit_set_aside > other.fruit_set_aside or Freezing.of(plan).juice > Freezing.of(other).juice
}

// Whether the done boils leave some of her heap, but too little to light the stove again for.
pub fn is_crumb(rest: Harvest, done: [DoneBoil]) -> Bool {
  not done.is_empty() and 0 < rest.base < least_worth_boiling
}

// Supplies would only help with the last three, which say how much more it would take.
pub type Reason =
  | crumb
  | not_simmered
  | short_of_sugar(grams: Amount)
  | short_of_jars(room: Amount)
  | short_of_both(grams: Amount, room: Amount)

// It's none if nothing is set aside.
pub fn Reason.of(so_far: Progress) -> Reason? {
  spec harvest = so_far.plan.batch.harvest
  claim (result is none) == (so_far.plan.fruit_set_aside == 0)

  // That reason is only given when it covers all that's set aside.
  claim if result == :not_simmered {
    harvest.has_dripped and so_far.plan.fruit_set_aside == harvest.weighed - harvest.source
  }

  (plan, rest) = (so_far.plan, so_far.rest)
  if plan.fruit_set_aside == 0 { return none }
  if is_crumb(rest.harvest, so_far.done) { return :crumb }

  // A plan with enough supplies boils all of its base, so this is fruit that never became base.
  // That's asked of her plan, since a tick whose sugar was rounded up can leave the rest short.
  if not plan.batch.runs_short() { return :not_simmered }

  // She's told what the rest lacks now, so that fetching it is enough. But a tick whose sugar was
  // rounded down can leave it lacking nothing while she stays on her plan. She's then told what
  // that plan lacked.
  lacking = if rest.runs_short() { rest } else { plan.batch }
  match (lacking.missing_sugar(), lacking.missing_room()) {
    (grams, 0) => :short_of_sugar(grams)
    (0, room) => :short_of_jars(room)
    (grams, room) => :short_of_both(grams, room)
  }
}

pub type Supply = sugar | jars
pub type Verdict = enough | enough_for_her_plan | short

// How much of a supply it would take to boil the rest, in grams of sugar or milliliters of jars.
// `held` is none until she has said what she has.
pub data Need { amount: Amount, held: Held? }
pub data Held { amount: Amount, verdict: Verdict }

// It's none if no supplies would get anything more boiled, or a question on her heap is open. This
// runs as she types, and a large heap is slow to plan, so `progress` is only called if it matters.
pub fn Need.of(given: Answers, supply: Supply, progress: fn() -> Progress?) -> Need? {
  (fruit, heap) = (try given.fruit, given.heap())
  rest = try heap.rest_after(fruit, heap.done)
  if rest.base == 0 { return none }

  // A crumb is only boiled if it's already on her plan.
  is_only_a_crumb = is_crumb(rest, heap.done)
  if is_only_a_crumb and (try progress()).to_do.is_empty() { return none }

  recipe = (try heap.estimates(fruit)).recipe()
  (needed, counted) = match supply {
    :sugar => (recipe.sugar_needed(rest.base), Entry.sugar.read(given.kitchen.sugar))
    :jars => (recipe.room_needed(rest.base), given.kitchen.shelf().map(it => jars.room_in(it)))
  }

  amount = counted else return Need { amount: needed, held: none }

  // A tick can take more than its share, as rounded sugar or a part-filled jar. So she may have too
  // little for a fresh plan, though the one that she's on boils all that any supplies could.
  verdict: Verdict = if amount >= needed {
    :enough
  } else if progress() is some(so_far) and (is_only_a_crumb or not so_far.plan.batch.runs_short()) {
    :enough_for_her_plan
  } else {
    :short
  }

  Need { amount: needed, held: Held { amount, verdict } }
}
