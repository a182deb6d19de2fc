import ./changes { Change }
import ./freezing { Freezing }
import ./samples {
  Count, Grams, Liters, Setup, after, card, plums, progress_of, tick_next, untick_latest,
}

test "only the next boil can be ticked, and only the latest unticked or corrected" {
  two_done = tick_next(tick_next(plums()))
  third = progress_of(two_done).to_do[0]
  for number in 0..=5 {
    expect (changed(two_done, card(two_done, number), :tick(third)) is not none) == (number == 3)
    for change in [BoilChange.untick, :correct_jars([370])] {
      expect (changed(two_done, card(two_done, number), change) is not none) == (number == 2)
    }
  }

  expect changed(plums(), card(plums(), 0), :untick) is none
}

test "a tab that's behind can't tick a boil again, a boil that has changed, or another fruit's" {
  seen = Change.boil(card(plums(), 1), :tick(progress_of(plums()).to_do[0]))
  expect after(plums(), [seen, seen]) == tick_next(plums())
  sweeter = after(plums(), [:heap(:estimate(:sugar, 1000))])
  expect after(sweeter, [seen]) == sweeter
  var damsons = tick_next(plums())
  damsons.heaps[:damson] = damsons.heap()
  damsons.fruit = :damson
  expect after(damsons, [:boil(card(plums(), 1), :untick)]) == damsons
}

test "a boil takes its sugar and each of its jars, a part-filled one included" {
  fourth = progress_of(plums()).to_do[3]
  expect fourth.jars.count(jar => jar.is_full()) == 3
  expect supplies_in(fourth) == Supplies { sugar: 940, shelf: [370, 370, 370, 370] }
}

test "a boil from guessed juice can't be ticked" {
  guessed = after(plums(), [:heap(:preserve(:jelly)), :heap(:juice(:guessed))])
  expect tick_next(guessed) == guessed
}

test "a correction is refused unless she has the jars, even if she has removed their size" {
  given =
    after(tick_next(plums()), [:kitchen(:remove_jar_size(370)), :kitchen(:jar_count(340, "1"))])
  expect most_jars(given.heap().done[0].boil, given.kitchen) == [(370, 4), (340, 1)]
  expect changed(given, card(given, 1), :correct_jars(List.filled(5, 370))) is none
  expect changed(given, card(given, 1), :correct_jars([340, 340])) is none
  now = after(given, [:boil(card(given, 1), :correct_jars([370, 340]))])
  expect now.kitchen.shelf() == [370, 370, 370]
}

type Rate = Int where 400 <= it <= 2500
type Percent = Int where 0 <= it <= 40

type Move =
  | tick
  | tick_twice
  | untick
  | correct(Count)
  | sugar(Grams)
  | jars(Count)
  | pan(Liters)
  | sweeten(Rate)
  | stones(Percent)
  | reweigh(Grams)

// A plain account of her cupboard and her done boils, kept from the ticket's words.
type Ledger { sugar: Int, jars: Map<Int, Int>, done: List<DoneBoil> = [] }

fn Ledger.restock(edit self, boil: Boil, sign: Int) {
  @sugar += sign * boil.ingredients.sugar
  for jar in boil.jars { @jars.get_or_insert(jar.size, 0) += sign }
}

// Enters a move, and returns the change that the page would send for it.
fn Ledger.enter(edit self, move: Move, given: Answers) -> Change? {
  match move {
    :tick | :tick_twice => {
      so_far = progress_of(given)
      boil = try so_far.to_do.first()
      @restock(boil, -1)
      @done.push(DoneBoil { boil, pan: try given.kitchen.pan.read() })
      :boil(card(given, @done.size), :tick(boil))
    }
    :untick => {
      @restock((try @done.pop()).boil, 1)
      :boil(card(given, @done.size + 1), :untick)
    }
    :correct(count) => {
      had = copy (try @done.last()).boil
      if count <= @jars.get_or_insert(340, 0) + had.jars.count(jar => jar.size == 340) {
        boil = Boil { ..had, jars: List.filled(count, Jar { size: 340, holds: 340 }), over: 0 }
        @restock(had, 1)
        @restock(boil, -1)
        @done[@done.size - 1].boil = boil
      }

      :boil(card(given, @done.size), :correct_jars(List.filled(count, 340)))
    }
    :sugar(grams) => {
      @sugar = grams
      :kitchen(:sugar("{grams} g"))
    }
    :jars(count) => {
      @jars[500] = count
      :kitchen(:jar_count(500, "{count}"))
    }
    :pan(liters) => :kitchen(:holds("{liters}"))
    :sweeten(rate) => :heap(:estimate(:sugar, rate))
    :stones(percent) => :heap(:estimate(:scraps, percent))
    :reweigh(grams) => if @done.is_empty() { none } else { Change.heap(:weight("{grams} g")) }
  }
}

test "whatever she does all weekend, her fruit, her cupboard and her done boils add up" (
  setup: Setup,
  moves: List<Move>,
) {
  set_time_limit(120s)
  var given = setup.answers()
  counts = [(110, setup.counts[0]), (340, setup.counts[1]), (500, setup.counts[2])]
  var ledger = Ledger { sugar: setup.sugar, jars: Map.of(counts, pair => (pair.0, Int(pair.1))) }
  for move in moves {
    before = progress_of(given)
    change = ledger.enter(move, given) else continue
    given = after(given, List.filled(if move == :tick_twice { 2 } else { 1 }, change))
    now = progress_of(given)
    expect now.done == ledger.done and Entry.sugar.read(given.kitchen.sugar) == ledger.sugar
    expect now.all_boils().sum(boil => boil.fruit) + now.plan.fruit_set_aside == setup.weight
    expect now.sugar_to_do() <= ledger.sugar
    expect now.to_do.all(boil => boil.ingredients.volume() <= now.rest.pan.room())
    for size, count in ledger.jars {
      expect given.kitchen.jar_count(size) == count
      expect now.to_do.sum(boil => boil.jars.count(jar => jar.size == size)) <= count
    }

    if setup.preserve == :jelly {
      expect now.all_boils().sum(boil => boil.ingredients.base) + Freezing.of(now.plan).juice
        == Entry.juice.read(given.heap().jelly.measured)
    }

    if move is :tick | :tick_twice {
      expect now.all_boils() == before.all_boils()
        and Freezing.of(now.plan) == Freezing.of(before.plan)
      expect progress_of(untick_latest(given)).to_do == before.to_do
    }
  }
}
