import ./cupboard { Supplies }
import ./samples { Count, Setup, progress_of, tick_next, untick_latest }

test "ticks alone change no boil and nothing to freeze, and unticks retrace them" (setup: Setup) {
  set_time_limit(120s)
  var given = setup.answers(), earlier = List<Progress>()
  first = progress_of(given)
  for _ in first.to_do {
    earlier.push(progress_of(given))
    given = tick_next(given)
    now = progress_of(given)
    expect now.done.size == earlier.size and now.all_boils() == first.to_do
    expect Freezing.of(now.plan) == Freezing.of(first.plan)
  }

  for was in reverse earlier {
    given = untick_latest(given)
    expect progress_of(given) == was
  }
}

// As the page did before amounts were rounded.
fn tick_unrounded(given: Answers) -> Answers {
  so_far = progress_of(given)
  boil = so_far.plan.boils[so_far.done_in_plan]
  out = Supplies { sugar: boil.ingredients.sugar, shelf: boil.jars.map(jar => jar.size) }
  kitchen = cupboard.exchange(given.kitchen, out: out) else panic("it was planned for")

  var now = Answers { ..given, kitchen }
  now.change_heap(it => {
    it.done.push(DoneBoil { boil, pan: so_far.rest.pan })
    it.basis = Basis { ..so_far.basis(), cupboard: none }
  })

  now
}

test "a plan that was begun before amounts were rounded is finished in round figures" (
  setup: Setup,
  ticked: Count,
) {
  set_time_limit(120s)
  var given = setup.answers()
  plan = progress_of(given).plan
  for _ in 0..ticked % (plan.boils.size + 1) { given = tick_unrounded(given) }
  opened = progress_of(given)
  expect opened.plan == plan and opened.all_boils().size == plan.boils.size
  for boil in opened.to_do {
    expect boil.ingredients.sugar < 10 or boil.ingredients.sugar % 10 == 0
    given = tick_next(given)
    expect progress_of(given).all_boils() == opened.all_boils()
  }

  expect progress_of(given).to_do.is_empty()
}
