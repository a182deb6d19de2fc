// Proofs that a branch she has left has no say in the plan. A plan is made from a Batch alone,
// so answers that give the same Batch give the same plan.
import ./answers { Answers }
import ./estimates { Estimate }
import ./fruits { Fruit }
import ./heap { Heap, JellyAnswers }
import ./kitchen { PanAnswers }

// If two heaps differ only in the branches that she isn't on, they give the same batch.
pub proof fn other_preserves_have_no_say(one: Answers, other: Answers) {
  require one.fruit == other.fruit and identical(one.kitchen, other.kitchen)
  require agree_on_branch(one.heap(), other.heap())
  claim one.batch() == other.batch()
}

spec fn agree_on_branch(one: Heap, other: Heap) -> Bool {
  one.weight == other.weight and one.preserve == other.preserve and match one.preserve {
    some(:jam) => identical(one.jam, other.jam)
    some(:marmalade) => identical(one.marmalade, other.marmalade)
    some(:jelly) => identical(one.jelly, other.jelly)
    none => true
  }
}

pub proof fn other_fruits_have_no_say(answers: Answers, fruit: Fruit, heaps: Map<Fruit, Heap>) {
  require answers.fruit == fruit and identical(heaps.get(fruit), answers.heaps.get(fruit))
  claim Answers { ..answers, heaps }.batch() == answers.batch()
}

pub proof fn a_guess_ignores_measured_juice(
  heap: Heap,
  fruit: Fruit,
  measured: Text,
  simmered: Text,
) {
  require heap.jelly.juice == :guessed
  claim Heap { ..heap, jelly: JellyAnswers { ..heap.jelly, measured, simmered } }.harvest(fruit)
    == heap.harvest(fruit)
}

pub proof fn a_pan_is_sized_one_way(pan: PanAnswers, holds: Text, width: Text, depth: Text) {
  claim if pan.sizing == :known { PanAnswers { ..pan, width, depth }.read() == pan.read() }
  claim if pan.sizing == :measured { PanAnswers { ..pan, holds }.read() == pan.read() }
}

// A slider that's no longer shown, such as the stones' once she has weighed after stoning.
pub proof fn a_hidden_estimate_has_no_say(
  heap: Heap,
  fruit: Fruit,
  estimate: Estimate,
  amount: Int,
) {
  require not heap.estimates_in_play().has(estimate)
  claim adjusted(heap, estimate, amount).harvest(fruit) == heap.harvest(fruit)
}

fn adjusted(take heap: Heap, estimate: Estimate, amount: Int) -> Heap {
  heap.change_adjustments(adjustments => adjustments[estimate] = amount)
  heap
}
