// Proofs that a branch she has left has no say in the plan. A plan is made from a Batch alone,
// so answers that give the same Batch give the same plan. Which Batch depends on her done boils.
import ./answers { Answers }
import ./changes { Change }
import ./done { DoneBoil }
import ./estimates { Estimate }
import ./fruits { Fruit }
import ./heap { Heap, JellyAnswers }
import ./kitchen { PanAnswers }
import ./progress { Progress }

// If two heaps differ only in the branches that she isn't on, they give the same batch.
pub proof fn other_preserves_have_no_say(one: Answers, other: Answers) {
  require one.fruit == other.fruit and identical(one.kitchen, other.kitchen)
  require agree_on_branch(one.heap(), other.heap())
  claim one.batch() == other.batch()
  claim if Progress.of(one) returns first and Progress.of(other) returns second {
    identical(first, second)
  }

  done = one.heap().done
  if one.heap().basis is some(kept) and kept.done_before <= done.size {
    the_rest_is_the_same(one, other, done[..kept.done_before])
  }

  prove identical(one.basis(), other.basis()) and identical(one.batch(), other.batch())
}

proof fn the_rest_is_the_same(one: Answers, other: Answers, done: [DoneBoil]) {
  require one.fruit == other.fruit and identical(one.kitchen, other.kitchen)
  require agree_on_branch(one.heap(), other.heap())
  claim one.batch_after(done) == other.batch_after(done)
}

spec fn agree_on_branch(one: Heap, other: Heap) -> Bool {
  one.weight == other.weight
    and identical(one.done, other.done)
    and identical(one.basis, other.basis)
    and one.preserve == other.preserve
    and match one.preserve {
      some(:jam) => identical(one.jam, other.jam)
      some(:marmalade) => identical(one.marmalade, other.marmalade)
      some(:jelly) => identical(one.jelly, other.jelly)
      none => true
    }
}

// Nor can a handler carry anything over from those branches, since the heaps still agree after it.
// A change of fruit or preserve writes nothing but that choice, as changes.stet claims. A new
// heap only erases, and a boil's card leaves every branch alone, as ticks.stet claims.
pub proof fn no_change_copies_from_another_branch(one: Answers, other: Answers, change: Change) {
  require one.fruit == other.fruit and identical(one.kitchen, other.kitchen)
  require agree_on_branch(one.heap(), other.heap())
  require change is :heap(_) | :kitchen(_) and change is not :heap(:preserve(_))
  claim if after(one, change) returns first and after(other, change) returns second {
    agree_on_branch(first.heap(), second.heap()) and identical(first.kitchen, second.kitchen)
  }
}

// If she takes one turning and then another, her answers are as if she had only taken the second.
// So is her batch, by `other_preserves_have_no_say`.
pub proof fn a_detour_leaves_no_trace(given: Answers, detour: Change, choice: Change) {
  require are_at_one_fork(detour, choice)

  claim if after(after(given, detour), choice) returns roundabout
      and after(given, choice) returns direct {
    roundabout.fruit == direct.fruit
      and identical(roundabout.kitchen, direct.kitchen)
      and identical(roundabout.heap(), direct.heap())
  }
}

spec fn are_at_one_fork(one: Change, other: Change) -> Bool {
  match one {
    :fruit(_) => other is :fruit(_)
    :heap(:preserve(_)) => other is :heap(:preserve(_))
    :heap(:weighed(_)) => other is :heap(:weighed(_))
    :heap(:peel(_)) => other is :heap(:peel(_))
    :heap(:juice(_)) => other is :heap(:juice(_))
    :kitchen(:sizing(_)) => other is :kitchen(:sizing(_))
    else => false
  }
}

fn after(take given: Answers, change: Change) -> Answers {
  changes.apply(edit given, change)
  given
}

pub proof fn other_fruits_have_no_say(answers: Answers, fruit: Fruit, heaps: Map<Fruit, Heap>) {
  require answers.fruit == fruit and identical(heaps.get(fruit), answers.heaps.get(fruit))
  claim Answers { ..answers, heaps }.batch() == answers.batch()
  claim if Progress.of(Answers { ..answers, heaps }) returns now
      and Progress.of(answers) returns was {
    identical(now, was)
  }

  other_preserves_have_no_say(Answers { ..answers, heaps }, answers)
}

pub proof fn a_guess_ignores_measured_juice(heap: Heap, fruit: Fruit, jelly: JellyAnswers) {
  require heap.jelly.juice == :guessed and jelly.juice == :guessed
  require identical(jelly.adjustments, heap.jelly.adjustments)
  claim Heap { ..heap, jelly }.harvest(fruit) == heap.harvest(fruit)
}

pub proof fn a_pan_is_sized_one_way(pan: PanAnswers, holds: Text, width: Text, depth: Text) {
  claim if pan.sizing == :known { PanAnswers { ..pan, width, depth }.read() == pan.read() }
  claim if pan.sizing == :measured { PanAnswers { ..pan, holds }.read() == pan.read() }
}

// A slider that's no longer shown, such as the stones' once she has weighed after stoning.
pub proof fn a_hidden_estimate_has_no_say(
  heap: Heap,
  fruit: Fruit,
  estimate: Estimate,
  amount: Int,
  done: [DoneBoil],
) {
  spec moved = changes.changed_heap(heap, :estimate(estimate, amount))

  require not heap.estimates_in_play().has(estimate)

  claim if moved.rest_after(fruit, done) returns now and heap.rest_after(fruit, done) returns was {
    now == was
  }

  claim moved.estimates(fruit)?.recipe() == heap.estimates(fruit)?.recipe()

  prove moved.weight == heap.weight and moved.preserve == heap.preserve
  prove moved.jelly.measured == heap.jelly.measured and moved.jelly.simmered == heap.jelly.simmered
}
