import ./answers { Answers }
import ./changes { Change }
import ./entries
import ./progress { Progress }
import ./samples { Count, Grams, Setup, after, card, progress_of, tick_next, untick_latest }

fn frozen(plan: Plan) -> (Amount, Amount) { (plan.fruit_set_aside, Freezing.of(plan).juice) }

// The boils and what's frozen, if the rest were planned afresh once a boil is done.
fn afresh(rest: Batch) -> (List<Boil>, (Amount, Amount)) {
  harvest = rest.harvest
  if harvest.base < 100 {
    return ([], (harvest.weighed, if harvest.has_dripped { harvest.base } else { 0 }))
  }

  plan = Plan(rest)
  (round_boils(plan.boils, rest.pan.room(), rest.sugar), frozen(plan))
}

test "a change plans the rest afresh until it's undone, unless more supplies would freeze more" (
  setup: Setup,
) {
  set_time_limit(120s)
  if progress_of(setup.answers()).to_do.is_empty() { return }
  given = tick_next(setup.answers())
  (rest, plan) = (progress_of(given).rest, progress_of(given).plan)
  jars_left = given.kitchen.jar_count(110) else panic("it was counted")
  there_and_back: List<(Change, Change)> = [
    (:kitchen(:sugar("{rest.sugar + 1} g")), :kitchen(:sugar("{rest.sugar} g"))),
    (:kitchen(:jar_count(110, "{jars_left + 1}")), :kitchen(:jar_count(110, "{jars_left}"))),
    (:kitchen(:fill_percent(39)), :kitchen(:fill_percent(40))),
    (:heap(:estimate(:boiled_off, 10)), :heap(:usual_recipe)),
  ]

  for (there, back) in there_and_back {
    now = progress_of(after(given, [there]))
    if there is :kitchen(:sugar(_) | :jar_count(_, _)) and afresh(now.rest).1 > frozen(plan) {
      expect now.plan == plan
    } else {
      expect (now.to_do, frozen(now.plan)) == afresh(now.rest)
    }

    expect now.done == given.heap().done
    expect progress_of(after(given, [there, back])) == progress_of(given)
  }
}

type Pinch = Int where -12 <= it <= 12
type Kind = Int where 0 <= it <= 2

// `leave_sugar` leaves her a pinch more or less than her boils show, since a tight cupboard is the
// one that gets planned differently.
type Errand =
  | tick
  | correct(Count)
  | buy_sugar(Grams)
  | leave_sugar(Pinch)
  | add_jar(Kind)
  | break_jar(Kind)

fn recount(given: Answers, kind: Kind, extra: Int) -> Change {
  size: JarSize = [110, 340, 500][kind]
  count = given.kitchen.jar_count(size) else panic("it was counted")
  :kitchen(:jar_count(size, "{(count + extra).clamp(0, entries.most_jars_of_a_size)}"))
}

fn run_errand(given: Answers, errand: Errand) -> Answers {
  so_far = progress_of(given)
  change: Change = match errand {
    :tick => return if so_far.to_do.is_empty() { given } else { tick_next(given) }
    :correct(count) => :boil(card(given, so_far.done.size), :correct_jars(List.filled(count, 340)))
    :buy_sugar(grams) => :kitchen(:sugar("{min(so_far.rest.sugar + grams, 100_000)} g"))
    :leave_sugar(pinch) => :kitchen(:sugar("{max(0, so_far.sugar_to_do() + pinch)} g"))
    :add_jar(kind) => recount(given, kind, 1)
    :break_jar(kind) => recount(given, kind, -1)
  }

  after(given, [change])
}

// Whether her cupboard has all that these cards show.
fn is_stocked_for(cards: [Boil], now: Progress) -> Bool {
  wanted = cards.flat_map(boil => boil.jars.map(jar => jar.size))
  cards.sum(boil => boil.ingredients.sugar) <= now.rest.sugar
    and wanted.all(size => wanted.count(it => it == size) <= now.rest.shelf.count(it => it == size))
}

// `ticked_from` is what the page showed just after her latest tick.
fn expect_no_more_is_frozen(now: Progress, ticked_from: Progress) {
  is_stocked = is_stocked_for(ticked_from.to_do, now)
  if is_stocked {
    expect frozen(now.plan).0 <= frozen(ticked_from.plan).0
      and frozen(now.plan).1 <= frozen(ticked_from.plan).1
  }

  if now.rest == ticked_from.rest {
    expect now.to_do == ticked_from.to_do
  } else if is_stocked and afresh(now.rest).1 > frozen(ticked_from.plan) {
    expect now.plan == ticked_from.plan and now.to_do.size == ticked_from.to_do.size
    for at, boil in now.to_do {
      expect boil.ingredients.sugar - ticked_from.to_do[at].ingredients.sugar is 0 | 10
    }
  } else {
    expect (now.to_do, frozen(now.plan)) == afresh(now.rest)
  }
}

test "while she has what her plan takes, no change to her cupboard makes her freeze more" (
  setup: Setup,
  errands: List<Errand>,
) {
  set_time_limit(120s)
  var given = setup.answers(), ticked_from: Progress? = none
  for errand in [Errand.tick] + errands {
    before = progress_of(given)
    given = run_errand(given, errand)
    now = progress_of(given)
    if now.done.size > before.done.size {
      expect now.all_boils() == before.all_boils() and frozen(now.plan) == frozen(before.plan)
      expect progress_of(untick_latest(given)) == before
      ticked_from = now
    } else if ticked_from is some(shown) {
      expect_no_more_is_frozen(now, shown)
    }
  }
}
