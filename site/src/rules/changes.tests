import ./entries { Entry }
import ./freezing { Freezing }
import ./guess
import ./plan { Plan }
import ./samples { after, plums, tick_next, untick_latest }

type End = least | most

fn at_end(end: End, least: Int, most: Int) -> Int {
  if end == :least { least } else { most }
}

fn typed_at(end: End, entry: Entry) -> Text { entry.show(at_end(end, entry.least, entry.most)) }

type Ends { weight: End, sugar: End, jar_size: End, jar_count: End, pan: End, sliders: [End; 8] }

fn answers_at(ends: Ends, fruit: Fruit, preserve: Preserve) -> Answers {
  var given = Answers {}
  apply(edit given, :fruit(fruit))
  apply(edit given, :heap(:weight(typed_at(ends.weight, :fruit))))
  apply(edit given, :heap(:preserve(preserve)))
  for part in [HeapChange.weighed(:before), :peel(:clear), :juice(:guessed)] {
    apply(edit given, :heap(part))
  }

  for index, estimate in Estimate.all {
    amount = at_end(ends.sliders[index], estimate.least, estimate.most)
    apply(edit given, :heap(:estimate(estimate, amount)))
  }

  size = at_end(ends.jar_size, Entry.jar_size.least, Entry.jar_size.most)
  apply(edit given, :kitchen(:jar_count(size, typed_at(ends.jar_count, :jar_count))))
  apply(edit given, :kitchen(:sugar(typed_at(ends.sugar, :sugar))))
  apply(edit given, :kitchen(:holds(typed_at(ends.pan, :pan))))
  given
}

// The claims say nothing of a call that panics, or of answers that are refused. So this test and
// the next take the form to its limits, and expect a plan.
test "answers at the form's limits always give a plan" (
  ends: Ends,
  fruit: Fruit,
  fill: FillPercent,
) {
  set_time_limit(120s)
  for preserve in fruit.preserves() {
    var given = answers_at(ends, fruit, preserve)
    apply(edit given, :kitchen(:fill_percent(fill)))
    made = Plan(given.batch() else panic("every question was answered"))
    expect made.boils.is_empty() == (ends.sugar == :least or ends.jar_count == :least)
    expect Freezing.of(made).whole + made.fruit_used == at_end(ends.weight, 200, 100_000)
  }
}

test "the least or the most juice that her fruit could give always gives a plan" (
  ends: Ends,
  juice: End,
) {
  set_time_limit(120s)
  var given = answers_at(ends, :apple, :jelly)
  apply(edit given, :heap(:juice(:measured)))
  simmered = guess.fruit_to_simmer(given) else at_end(ends.weight, 200, 100_000)
  apply(edit given, :heap(:simmered("{simmered} g")))
  measured = at_end(juice, 100, 4 * simmered)
  apply(edit given, :heap(:measured("{measured}")))
  made = Plan(given.batch() else panic("every question was answered"))
  expect Freezing.of(made).juice + made.base_used() == measured
}

test "while a boil is done, only its heap's sliders can change" (change: HeapChange) {
  given = tick_next(plums())
  now = after(given, [:heap(change)])
  expect change is :estimate(_, _) or now == given
  expect now.heap().done == given.heap().done
  expect after(untick_latest(given), [:heap(change)]).heap().weight
    == after(plums(), [:heap(change)]).heap().weight
}

test "a new heap forgets that fruit's boils, weight and juice, whichever another tab has picked" {
  jelly = after(plums(), [
    :heap(:preserve(:jelly)),
    :heap(:juice(:measured)),
    :heap(:measured("3000")),
    :heap(:simmered("5")),
    :heap(:estimate(:sugar, 600)),
  ])

  given = after(tick_next(jelly), [:fruit(:quince), :heap(:weight("2"))])
  now = after(given, [:new_heap(:plum)])
  kept =
    after(plums(), [:heap(:weight("")), :heap(:preserve(:jelly)), :heap(:estimate(:sugar, 600))])
  expect now.fruit == :plum and now.heap() == kept.heap() and now.kitchen == given.kitchen
  expect now.heaps.get(:quince)?.weight == "2"
}
