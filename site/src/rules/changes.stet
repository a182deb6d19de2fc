// Everything that a control can do to her answers. A handler only names one of these changes, so
// the claims here cover what it writes.
import ./answers { Answers }
import ./estimates { Estimate }
import ./fruits { Fruit, Preserve }
import ./heap { Cut, Heap, JellyAnswers, Peel, Weighed }
import ./jars { JarSize }
import ./kitchen { Kitchen, Sizing }
import ./pan { FillPercent }
import ./plan { Plan }
import ./recipe { Amount }

pub type Change = fruit(Fruit) | heap(HeapChange) | measure_juice | kitchen(KitchenChange)

pub type HeapChange =
  | weight(Text)
  | preserve(Preserve)
  | weighed(Weighed)
  | peel(Peel)
  | cut(Cut)
  | guess_juice
  | measured(Text)
  | simmered(Text)
  | estimate(Estimate, Int)
  | usual_recipe

pub type KitchenChange =
  | sugar(Text)
  | jar_count(JarSize, Text)
  | remove_jar_size(JarSize)
  | sizing(Sizing)
  | holds(Text)
  | width(Text)
  | depth(Text)
  | fill_percent(FillPercent)

pub fn apply(edit given: Answers, change: Change) {
  spec was = old given
  claim given.fruit == if change is :fruit(picked) { some(picked) } else { was.fruit }
  claim change is :kitchen(_) or identical(given.kitchen, was.kitchen)

  // Picking a fruit erases nothing, and whatever she does with it, the others' answers are waiting.
  claim if change is :fruit(_) | :kitchen(_) { identical(given.heaps, was.heaps) }
  claim every other: Fruit {
    was.fruit == other or identical(given.heaps.get(other), was.heaps.get(other))
  }

  match change {
    :fruit(picked) => given.fruit = picked
    :heap(part) => given.change_heap(it => apply_to_heap(edit it, part))
    :measure_juice => measure_juice(edit given)
    :kitchen(part) => apply_to_kitchen(edit given.kitchen, part)
  }
}

fn apply_to_heap(edit now: Heap, change: HeapChange) {
  match change {
    :weight(typed) => now.weight = typed
    :preserve(chosen) => now.preserve = chosen
    :weighed(chosen) => now.jam.weighed = chosen
    :peel(chosen) => now.marmalade.peel = chosen
    :cut(chosen) => now.marmalade.cut = chosen
    :guess_juice => now.jelly.juice = :guessed
    :measured(typed) => now.jelly.measured = typed
    :simmered(typed) => {
      now.jelly.simmered = typed
      now.jelly.has_typed_simmered = true
    }
    :estimate(estimate, amount) => now.change_adjustments(it => it[estimate] = amount)
    :usual_recipe => {
      shown = now.estimates_in_play()
      now.change_adjustments(it => it.retain((estimate, _) => not shown.has(estimate)))
    }
  }
}

fn measure_juice(edit given: Answers) {
  if given.heap().jelly.juice == :measured { return }
  suggested = likely_simmered(given)
  given.change_heap(it => it.jelly = JellyAnswers { ..it.jelly, juice: :measured, suggested })
}

// If the guessed plan had her freeze some fruit, then her juice most likely came from just the
// rest. That's suggested for her to check, in place of whatever an earlier guess suggested.
fn likely_simmered(given: Answers) -> Amount? {
  guess = Plan(try given.batch())
  if guess.fruit_used > 0 and guess.fruit_set_aside > 0 { guess.fruit_used } else { none }
}

fn apply_to_kitchen(edit now: Kitchen, change: KitchenChange) {
  match change {
    :sugar(typed) => now.sugar = typed
    :jar_count(size, typed) => now.jars[size] = typed
    :remove_jar_size(size) => now.jars.retain((other, _) => other != size)
    :sizing(chosen) => now.pan.sizing = chosen
    :holds(typed) => now.pan.holds = typed
    :width(typed) => now.pan.width = typed
    :depth(typed) => now.pan.depth = typed
    :fill_percent(percent) => now.pan.fill_percent = percent
  }
}
