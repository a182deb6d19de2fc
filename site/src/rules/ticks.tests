import ./batch { Batch }
import ./changes { Change, HeapChange }
import ./done { Basis }
import ./entries { Entry }
import ./fruits { Preserve }
import ./heap { Peel, Weighed }
import ./plan { Plan }
import ./rounding { round_boils }
import ./recipe { Amount }

fn after(take given: Answers, all: [Change]) -> Answers {
  for change in all { changes.apply(edit given, change) }
  given
}

fn plums() -> Answers {
  after(Answers {}, [
    :fruit(:plum),
    :heap(:weight("6")),
    :heap(:preserve(:jam)),
    :heap(:weighed(:after)),
    :kitchen(:sugar("4")),
    :kitchen(:jar_count(370, "20")),
    :kitchen(:holds("6")),
  ])
}

fn progress_of(given: Answers) -> Progress {
  Progress.of(given) else panic("every question was answered")
}

fn card(given: Answers, number: Int) -> Card { Card { fruit: given.fruit else Fruit.plum, number } }

fn tick_next(given: Answers) -> Answers {
  so_far = progress_of(given)
  after(given, [:boil(card(given, so_far.done.size + 1), :tick(so_far.to_do[0]))])
}

fn untick_latest(given: Answers) -> Answers {
  after(given, [:boil(card(given, given.heap().done.size), :untick)])
}

test "only the next boil can be ticked, and only the latest unticked or corrected" {
  two_done = tick_next(tick_next(plums()))
  third = progress_of(two_done).to_do[0]
  for number in 0..=5 {
    expect (changed(two_done, card(two_done, number), :tick(third)) is not none) == (number == 3)
    for change in [BoilChange.untick, :correct_jars([370])] {
      expect (changed(two_done, card(two_done, number), change) is not none) == (number == 2)
    }
  }

  expect changed(plums(), card(plums(), 0), :untick) is none
}

test "a tab that's behind can't tick a boil again, a boil that has changed, or another fruit's" {
  seen = Change.boil(card(plums(), 1), :tick(progress_of(plums()).to_do[0]))
  expect after(plums(), [seen, seen]) == tick_next(plums())
  sweeter = after(plums(), [:heap(:estimate(:sugar, 1000))])
  expect after(sweeter, [seen]) == sweeter
  var damsons = tick_next(plums())
  damsons.heaps[:damson] = damsons.heap()
  damsons.fruit = :damson
  expect after(damsons, [:boil(card(plums(), 1), :untick)]) == damsons
}

test "a boil from guessed juice can't be ticked" {
  guessed = after(plums(), [:heap(:preserve(:jelly)), :heap(:juice(:guessed))])
  expect tick_next(guessed) == guessed
}

test "a correction is refused unless she has the jars, even if she has removed their size" {
  given =
    after(tick_next(plums()), [:kitchen(:remove_jar_size(370)), :kitchen(:jar_count(340, "1"))])
  expect most_jars(given.heap().done[0].boil, given.kitchen) == [(370, 4), (340, 1)]
  expect changed(given, card(given, 1), :correct_jars(List.filled(5, 370))) is none
  expect changed(given, card(given, 1), :correct_jars([340, 340])) is none
  now = after(given, [:boil(card(given, 1), :correct_jars([370, 340]))])
  expect now.kitchen.shelf() == [370, 370, 370]
}

test "while a boil is done, only its heap's sliders can change" (change: HeapChange) {
  given = tick_next(plums())
  now = after(given, [:heap(change)])
  expect change is :estimate(_, _) or now == given
  expect now.heap().done == given.heap().done
  expect after(untick_latest(given), [:heap(change)]).heap().weight
    == after(plums(), [:heap(change)]).heap().weight
}

test "a new heap forgets that fruit's boils, weight and juice, whichever another tab has picked" {
  jelly = after(plums(), [
    :heap(:preserve(:jelly)),
    :heap(:juice(:measured)),
    :heap(:measured("3000")),
    :heap(:simmered("5")),
    :heap(:estimate(:sugar, 600)),
  ])

  given = after(tick_next(jelly), [:fruit(:quince), :heap(:weight("2"))])
  now = after(given, [:new_heap(:plum)])
  kept =
    after(plums(), [:heap(:weight("")), :heap(:preserve(:jelly)), :heap(:estimate(:sugar, 600))])
  expect now.fruit == :plum and now.heap() == kept.heap() and now.kitchen == given.kitchen
  expect now.heaps.get(:quince)?.weight == "2"
}

type Grams = Int where 200 <= it <= 9000
type Count = Int where 0 <= it <= 25
type Liters = Int where 2 <= it <= 9

type Setup {
  preserve: Preserve,
  weighed: Weighed,
  peel: Peel,
  weight: Grams,
  juice: Grams,
  sugar: Grams,
  counts: [Count; 3],
  pan: Liters,
}

fn Setup.answers(self) -> Answers {
  after(Answers {}, [
    :fruit(if @preserve == :marmalade { :orange } else { :plum }),
    :heap(:weight("{@weight} g")),
    :heap(:preserve(@preserve)),
    :heap(:weighed(@weighed)),
    :heap(:peel(@peel)),
    :heap(:juice(:measured)),
    :heap(:simmered("{min(@weight, 5000)} g")),
    :heap(:measured("{min(@juice, 4 * @weight)}")),
    :kitchen(:sugar("{@sugar} g")),
    :kitchen(:jar_count(110, "{@counts[0]}")),
    :kitchen(:jar_count(340, "{@counts[1]}")),
    :kitchen(:jar_count(500, "{@counts[2]}")),
    :kitchen(:holds("{@pan}")),
  ])
}

test "ticks alone change no boil and nothing to freeze, and unticks retrace them" (setup: Setup) {
  set_time_limit(120s)
  var given = setup.answers(), earlier = List<Progress>()
  first = progress_of(given)
  for _ in first.to_do {
    earlier.push(progress_of(given))
    given = tick_next(given)
    now = progress_of(given)
    expect now.done.size == earlier.size and now.all_boils() == first.to_do
    expect now.plan.to_freeze() == first.plan.to_freeze()
  }

  for was in reverse earlier {
    given = untick_latest(given)
    expect progress_of(given) == was
  }
}

// As a page did before amounts were rounded.
fn tick_unrounded(given: Answers) -> Answers {
  so_far = progress_of(given)
  boil = so_far.plan.boils[so_far.passed]
  stock = cupboard.exchange(given.kitchen, out: supplies_in(boil)) else panic("it was planned for")
  var now = Answers { ..given, kitchen: stock }
  now.change_heap(it => {
    it.done.push(DoneBoil { boil, pan: so_far.rest.pan })
    it.basis = Basis { ..so_far.basis(), stock: none }
  })

  now
}

test "a plan that was begun before amounts were rounded is finished in round figures" (
  setup: Setup,
  ticked: Count,
) {
  set_time_limit(120s)
  var given = setup.answers()
  plan = progress_of(given).plan
  for _ in 0..ticked % (plan.boils.size + 1) { given = tick_unrounded(given) }
  opened = progress_of(given)
  expect opened.plan == plan and opened.all_boils().size == plan.boils.size
  for boil in opened.to_do {
    expect boil.ingredients.sugar < 10 or boil.ingredients.sugar % 10 == 0
    given = tick_next(given)
    expect progress_of(given).all_boils() == opened.all_boils()
  }

  expect progress_of(given).to_do.is_empty()
}

test "a change plans the rest afresh until it's undone, unless more supplies would freeze more" (
  setup: Setup,
) {
  set_time_limit(120s)
  if progress_of(setup.answers()).to_do.is_empty() { return }
  given = tick_next(setup.answers())
  (rest, plan) = (progress_of(given).rest, progress_of(given).plan)
  jars_left = given.kitchen.jar_count(110) else panic("it was counted")
  there_and_back: List<(Change, Change)> = [
    (:kitchen(:sugar("{rest.sugar + 1} g")), :kitchen(:sugar("{rest.sugar} g"))),
    (:kitchen(:jar_count(110, "{jars_left + 1}")), :kitchen(:jar_count(110, "{jars_left}"))),
    (:kitchen(:fill_percent(39)), :kitchen(:fill_percent(40))),
    (:heap(:estimate(:boiled_off, 10)), :heap(:usual_recipe)),
  ]

  for (there, back) in there_and_back {
    now = progress_of(after(given, [there]))
    if there is :kitchen(:sugar(_) | :jar_count(_, _)) and afresh(now.rest).1 > frozen(plan) {
      expect now.plan == plan
    } else {
      expect (now.to_do, frozen(now.plan)) == afresh(now.rest)
    }

    expect now.done == given.heap().done
    expect progress_of(after(given, [there, back])) == progress_of(given)
  }
}

type Rate = Int where 400 <= it <= 2500
type Percent = Int where 0 <= it <= 40

type Move =
  | tick
  | tick_twice
  | untick
  | correct(Count)
  | sugar(Grams)
  | jars(Count)
  | pan(Liters)
  | sweeten(Rate)
  | stones(Percent)
  | reweigh(Grams)

// A plain account of her cupboard and her done boils, kept from the ticket's words.
type Ledger { sugar: Int, jars: Map<Int, Int>, done: List<DoneBoil> = [] }

fn Ledger.restock(edit self, boil: Boil, sign: Int) {
  @sugar += sign * boil.ingredients.sugar
  for jar in boil.jars { @jars.get_or_insert(jar.size, 0) += sign }
}

// Enters a move, and returns the change that the page would send for it.
fn Ledger.enter(edit self, move: Move, given: Answers) -> Change? {
  match move {
    :tick | :tick_twice => {
      so_far = progress_of(given)
      boil = try so_far.to_do.first()
      @restock(boil, -1)
      @done.push(DoneBoil { boil, pan: try given.kitchen.pan.read() })
      :boil(card(given, @done.size), :tick(boil))
    }
    :untick => {
      @restock((try @done.pop()).boil, 1)
      :boil(card(given, @done.size + 1), :untick)
    }
    :correct(count) => {
      had = copy (try @done.last()).boil
      if count <= @jars.get_or_insert(340, 0) + had.jars.count(jar => jar.size == 340) {
        boil = Boil { ..had, jars: List.filled(count, Jar { size: 340, holds: 340 }), over: 0 }
        @restock(had, 1)
        @restock(boil, -1)
        @done[@done.size - 1].boil = boil
      }

      :boil(card(given, @done.size), :correct_jars(List.filled(count, 340)))
    }
    :sugar(grams) => {
      @sugar = grams
      :kitchen(:sugar("{grams} g"))
    }
    :jars(count) => {
      @jars[500] = count
      :kitchen(:jar_count(500, "{count}"))
    }
    :pan(liters) => :kitchen(:holds("{liters}"))
    :sweeten(rate) => :heap(:estimate(:sugar, rate))
    :stones(percent) => :heap(:estimate(:scraps, percent))
    :reweigh(grams) => if @done.is_empty() { none } else { Change.heap(:weight("{grams} g")) }
  }
}

test "whatever she does all weekend, her fruit, her cupboard and her done boils add up" (
  setup: Setup,
  moves: List<Move>,
) {
  set_time_limit(120s)
  var given = setup.answers()
  counts = [(110, setup.counts[0]), (340, setup.counts[1]), (500, setup.counts[2])]
  var ledger = Ledger { sugar: setup.sugar, jars: Map.of(counts, pair => (pair.0, Int(pair.1))) }
  for move in moves {
    before = progress_of(given)
    change = ledger.enter(move, given) else continue
    given = after(given, List.filled(if move == :tick_twice { 2 } else { 1 }, change))
    now = progress_of(given)
    expect now.done == ledger.done and Entry.sugar.read(given.kitchen.sugar) == ledger.sugar
    expect now.all_boils().sum(boil => boil.fruit) + now.plan.fruit_set_aside == setup.weight
    expect now.sugar_to_do() <= ledger.sugar
    expect now.to_do.all(boil => boil.ingredients.volume() <= now.rest.pan.room())
    for size, count in ledger.jars {
      expect given.kitchen.jar_count(size) == count
      expect now.to_do.sum(boil => boil.jars.count(jar => jar.size == size)) <= count
    }

    if setup.preserve == :jelly {
      expect now.all_boils().sum(boil => boil.ingredients.base) + now.plan.to_freeze().juice
        == Entry.juice.read(given.heap().jelly.measured)
    }

    if move is :tick | :tick_twice {
      expect now.all_boils() == before.all_boils()
        and now.plan.to_freeze() == before.plan.to_freeze()
      expect progress_of(untick_latest(given)).to_do == before.to_do
    }
  }
}

type Pinch = Int where -12 <= it <= 12
type Kind = Int where 0 <= it <= 2

// `leave_sugar` leaves her a pinch more or less than her boils show, since a tight cupboard is the
// one that gets planned differently.
type Errand =
  | tick
  | correct(Count)
  | buy_sugar(Grams)
  | leave_sugar(Pinch)
  | add_jar(Kind)
  | break_jar(Kind)

fn recount(given: Answers, kind: Kind, extra: Int) -> Change {
  size: JarSize = [110, 340, 500][kind]
  count = given.kitchen.jar_count(size) else panic("it was counted")
  :kitchen(:jar_count(size, "{(count + extra).clamp(0, entries.most_jars_of_a_size)}"))
}

fn run_errand(given: Answers, errand: Errand) -> Answers {
  so_far = progress_of(given)
  change: Change = match errand {
    :tick => return if so_far.to_do.is_empty() { given } else { tick_next(given) }
    :correct(count) => :boil(card(given, so_far.done.size), :correct_jars(List.filled(count, 340)))
    :buy_sugar(grams) => :kitchen(:sugar("{min(so_far.rest.sugar + grams, 100_000)} g"))
    :leave_sugar(pinch) => :kitchen(:sugar("{max(0, so_far.sugar_to_do() + pinch)} g"))
    :add_jar(kind) => recount(given, kind, 1)
    :break_jar(kind) => recount(given, kind, -1)
  }

  after(given, [change])
}

// Whether her cupboard has all that these cards show.
fn is_stocked_for(cards: [Boil], now: Progress) -> Bool {
  wanted = cards.flat_map(boil => boil.jars.map(jar => jar.size))
  cards.sum(boil => boil.ingredients.sugar) <= now.rest.sugar
    and wanted.all(size => wanted.count(it => it == size) <= now.rest.shelf.count(it => it == size))
}

fn frozen(plan: Plan) -> (Amount, Amount) { (plan.fruit_set_aside, plan.to_freeze().juice) }

// The boils and what's frozen, if the rest were planned afresh once a boil is done.
fn afresh(rest: Batch) -> (List<Boil>, (Amount, Amount)) {
  harvest = rest.harvest
  if harvest.base < 100 {
    return ([], (harvest.weighed, if harvest.has_dripped { harvest.base } else { 0 }))
  }

  plan = Plan(rest)
  (round_boils(plan.boils, rest.pan.room(), rest.sugar), frozen(plan))
}

// `ticked_from` is what the page showed just after her latest tick.
fn expect_no_more_is_frozen(now: Progress, ticked_from: Progress) {
  is_stocked = is_stocked_for(ticked_from.to_do, now)
  if is_stocked {
    expect frozen(now.plan).0 <= frozen(ticked_from.plan).0
      and frozen(now.plan).1 <= frozen(ticked_from.plan).1
  }

  if now.rest == ticked_from.rest {
    expect now.to_do == ticked_from.to_do
  } else if is_stocked and afresh(now.rest).1 > frozen(ticked_from.plan) {
    expect now.plan == ticked_from.plan and now.to_do.size == ticked_from.to_do.size
    for at, boil in now.to_do {
      expect boil.ingredients.sugar - ticked_from.to_do[at].ingredients.sugar is 0 | 10
    }
  } else {
    expect (now.to_do, frozen(now.plan)) == afresh(now.rest)
  }
}

test "while she has what her plan takes, no change to her cupboard makes her freeze more" (
  setup: Setup,
  errands: List<Errand>,
) {
  set_time_limit(120s)
  var given = setup.answers(), ticked_from: Progress? = none
  for errand in [Errand.tick] + errands {
    before = progress_of(given)
    given = run_errand(given, errand)
    now = progress_of(given)
    if now.done.size > before.done.size {
      expect now.all_boils() == before.all_boils() and frozen(now.plan) == frozen(before.plan)
      expect progress_of(untick_latest(given)) == before
      ticked_from = now
    } else if ticked_from is some(shown) {
      expect_no_more_is_frozen(now, shown)
    }
  }
}
