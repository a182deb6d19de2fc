import ./batch { Batch }
import ./changes { Change }
import ./pan { Pan }
import ./recipe { Recipe }
import ./samples { after, plums, progress_of, tick_next }

// She simmered 2.5 kg of her 4 kg, which gave 1.5 L of juice.
fn jelly_plan(sugar: Amount) -> Plan {
  Plan(Batch {
    harvest: Harvest { weighed: 4000, source: 2500, base: 1500, has_dripped: true },
    recipe: Recipe { sugar: 800, water: 0, lemon: 0, percent_boiled_off: 20 },
    sugar,
    shelf: List.filled(20, 300),
    pan: Pan { capacity: 6000, fill_percent: 40 },
  })
}

test "fruit that never went into the juice is set aside" {
  plan = jelly_plan(9000)
  expect plan.fruit_used == 2500 and plan.fruit_set_aside == 1500
  expect Freezing.of(plan) == Freezing { whole: 1500 }
}

// 800 g of sugar is enough for 1,000 ml, which came from 1,666 g and two thirds.
test "juice that there's no sugar for is frozen, and no gram is lost to rounding" {
  expect Freezing.of(jelly_plan(800)) == Freezing { whole: 1500, juice: 500, juiced: 834 }
  expect Freezing.of(jelly_plan(0)) == Freezing { whole: 1500, juice: 1500, juiced: 2500 }
}

fn reason(given: Answers) -> Reason? { Reason.of(progress_of(given)) }

fn verdict(given: Answers, supply: Supply) -> Verdict? {
  (try (try Need.of(given, supply, () => Progress.of(given))).held).verdict
}

// The 6 kg of plums take 4.8 kg of sugar, and make 6,972 ml.
test "the reason for freezing names each supply that runs short, and by how much" {
  (sugar, ten_jars) = (Change.kitchen(:sugar("4.8")), Change.kitchen(:jar_count(370, "10")))
  expect reason(plums()) == :short_of_sugar(800)
  expect reason(after(plums(), [ten_jars])) == :short_of_both(800, 3272)
  expect reason(after(plums(), [sugar, ten_jars])) == :short_of_jars(3272)
  expect reason(after(plums(), [sugar])) is none
}

// The plan lacks a gram of sugar, and boil 1's is rounded down by more than that.
test "once rounding has made up what her plan lacked, the reason is still that plan's" {
  ticked = tick_next(after(plums(), [
    :heap(:weight("1.592")),
    :kitchen(:sugar("1.273")),
    :kitchen(:jar_count(370, "0")),
    :kitchen(:jar_count(1000, "12")),
    :kitchen(:holds("3")),
  ]))

  expect reason(ticked) == :short_of_sugar(1) and verdict(ticked, :sugar) == :enough
}

// Her pan takes 136 ml of juice at a time.
test "a crumb of juice is the reason for freezing, even while it has a boil on her plan" {
  jelly = after(plums(), [
    :heap(:preserve(:jelly)),
    :heap(:juice(:measured)),
    :heap(:measured("180")),
    :heap(:simmered("2")),
    :kitchen(:holds("1")),
    :kitchen(:fill_percent(20)),
  ])

  expect reason(jelly) == :not_simmered
  ticked = tick_next(jelly)
  expect reason(ticked) == :crumb and progress_of(ticked).to_do.size == 1
  expect Freezing.of(progress_of(ticked).plan) == Freezing { whole: 4000 }
}

test "a supply that she has enough of, or hasn't counted, is judged without making a plan" {
  jars_needed = Need.of(plums(), :jars, () => panic("no plan is needed"))
  expect jars_needed == Need { amount: 6972, held: Held { amount: 7400, verdict: :enough } }
  blank = after(plums(), [:kitchen(:sugar(""))])
  expect Need.of(blank, :sugar, () => panic("no plan is needed"))
    == Need { amount: 4800, held: none }
}
