// Everything that a control can do to her answers. A handler only names one of these changes, so
// the claims here cover what it writes.
import ./answers { Answers }
import ./done { DoneBoil }
import ./estimates { Estimate }
import ./fruits { Fruit, Preserve }
import ./heap { Cut, Heap, JellyAnswers, Juice, Peel, Weighed, slider }
import ./jars { JarSize }
import ./kitchen { Kitchen, Sizing }
import ./pan { FillPercent }
import ./ticks { BoilChange, Card }

pub type Change =
  | fruit(Fruit)
  | heap(HeapChange)
  | kitchen(KitchenChange)
  | boil(Card, BoilChange)
  | new_heap(Fruit)

pub type HeapChange =
  | weight(Text)
  | preserve(Preserve)
  | weighed(Weighed)
  | peel(Peel)
  | cut(Cut)
  | juice(Juice)
  | measured(Text)
  | simmered(Text)
  | estimate(Estimate, Int)
  | usual_recipe

pub type KitchenChange =
  | sugar(Text)
  | jar_count(JarSize, Text)
  | remove_jar_size(JarSize)
  | sizing(Sizing)
  | holds(Text)
  | width(Text)
  | depth(Text)
  | fill_percent(FillPercent)

pub fn apply(edit given: Answers, change: Change) {
  spec was = old given
  claim given.fruit
    == if change is :fruit(picked) | :new_heap(picked) { some(picked) } else { was.fruit }
  claim change is :kitchen(_) | :boil(_, _) or identical(given.kitchen, was.kitchen)

  claim if change is :kitchen(part) { identical(given.kitchen, changed_kitchen(was.kitchen, part)) }
  claim if change is :heap(part) and was.fruit is not none {
    identical(
      given.heap(),
      if was.heap().done.is_empty() or part is :estimate(_, _) | :usual_recipe {
        changed_heap(was.heap(), part)
      } else {
        was.heap()
      },
    )
  }

  claim if change is :new_heap(picked) {
    identical(given.heap(), started_anew(was.heaps.get(picked) else Heap {}))
  }

  claim if change is :boil(card, part) { identical(given, ticks.changed(was, card, part) else was) }

  // Only its own cards and a new heap change a fruit's done boils.
  claim every fruit: Fruit {
    match change {
      :boil(card, _) if card.fruit == fruit => true
      :new_heap(picked) if picked == fruit => done_with(given, fruit).is_empty()
      else => done_with(given, fruit) == done_with(was, fruit)
    }
  }

  // Nor can the heap that they're shares of be changed under them.
  claim if change is :heap(_) and not was.heap().done.is_empty() {
    is_same_heap(given.heap(), was.heap())
  }

  // Picking a fruit erases nothing, and whatever she does with it, the others' answers are waiting.
  claim if change is :fruit(_) | :kitchen(_) { identical(given.heaps, was.heaps) }
  claim every other: Fruit {
    given.fruit == other or identical(given.heaps.get(other), was.heaps.get(other))
  }

  match change {
    :fruit(picked) => given.fruit = picked
    :heap(part) if is_barred_by_done_boils(given.heap(), part) => {}
    :heap(part) => given.change_heap(it => it = changed_heap(it, part))
    :kitchen(part) => given.kitchen = changed_kitchen(given.kitchen, part)
    :boil(card, part) => if ticks.changed(given, card, part) is some(now) { given = now }
    // Another tab may have picked a different fruit while she was being asked.
    :new_heap(picked) => {
      given.fruit = picked
      given.change_heap(it => it = started_anew(it))
    }
  }
}

spec fn done_with(given: Answers, fruit: Fruit) -> [DoneBoil] {
  heap = given.heaps.get(fruit) else return []
  heap.done
}

spec fn is_same_heap(now: Heap, was: Heap) -> Bool {
  now.weight == was.weight
    and now.preserve == was.preserve
    and now.jam.weighed == was.jam.weighed
    and now.marmalade.peel == was.marmalade.peel
    and now.marmalade.cut == was.marmalade.cut
    and now.jelly.juice == was.jelly.juice
    and now.jelly.measured == was.jelly.measured
    and now.jelly.simmered == was.jelly.simmered
}

// Done boils are shares of one heap, so only its sliders can move.
fn is_barred_by_done_boils(heap: Heap, change: HeapChange) -> Bool {
  not heap.done.is_empty() and change is not :estimate(_, _) and change is not :usual_recipe
}

fn started_anew(was: Heap) -> Heap {
  claim result.done.is_empty() and result.weight == ""
  claim result.jelly.juice is none and result.jelly.measured == "" and result.jelly.simmered == ""
  claim result.preserve == was.preserve
    and identical(result.jelly.adjustments, was.jelly.adjustments)
  claim identical(result.jam, was.jam) and identical(result.marmalade, was.marmalade)

  jelly = JellyAnswers { adjustments: copy was.jelly.adjustments }
  Heap { ..copy was, weight: "", jelly, done: [], basis: none }
}

// Each answer is what she last gave for it, so leaving a branch erases and fills in nothing.
pub fn changed_heap(was: Heap, change: HeapChange) -> Heap {
  claim identical(result.done, was.done) and identical(result.basis, was.basis)
  claim result.weight == if change is :weight(typed) { typed } else { was.weight }
  claim result.preserve == if change is :preserve(chosen) { some(chosen) } else { was.preserve }
  claim result.jam.weighed
    == if change is :weighed(chosen) { some(chosen) } else { was.jam.weighed }
  claim result.marmalade.peel == if change is :peel(peel) { some(peel) } else { was.marmalade.peel }
  claim result.marmalade.cut == if change is :cut(chosen) { chosen } else { was.marmalade.cut }
  claim result.jelly.juice == if change is :juice(chosen) { some(chosen) } else { was.jelly.juice }
  claim result.jelly.measured == if change is :measured(typed) { typed } else { was.jelly.measured }
  claim result.jelly.simmered == if change is :simmered(typed) { typed } else { was.jelly.simmered }
  claim every preserve: Preserve, estimate: Estimate {
    slider(result, preserve, estimate) == match change {
      :estimate(moved, amount) if was.preserve == preserve and moved == estimate => some(amount)
      :usual_recipe if was.preserve == preserve and was.estimates_in_play().has(estimate) => none
      else => slider(was, preserve, estimate)
    }
  }

  var now = copy was
  match change {
    :weight(typed) => now.weight = typed
    :preserve(chosen) => now.preserve = chosen
    :weighed(chosen) => now.jam.weighed = chosen
    :peel(chosen) => now.marmalade.peel = chosen
    :cut(chosen) => now.marmalade.cut = chosen
    :juice(chosen) => now.jelly.juice = chosen
    :measured(typed) => now.jelly.measured = typed
    :simmered(typed) => now.jelly.simmered = typed
    :estimate(estimate, amount) => now.change_adjustments(it => it[estimate] = amount)
    :usual_recipe => {
      shown = now.estimates_in_play()
      now.change_adjustments(it => it.retain((estimate, _) => not shown.has(estimate)))
    }
  }

  now
}

fn changed_kitchen(was: Kitchen, change: KitchenChange) -> Kitchen {
  claim result.sugar == if change is :sugar(typed) { typed } else { was.sugar }
  claim result.pan.sizing == if change is :sizing(chosen) { chosen } else { was.pan.sizing }
  claim result.pan.holds == if change is :holds(typed) { typed } else { was.pan.holds }
  claim result.pan.width == if change is :width(typed) { typed } else { was.pan.width }
  claim result.pan.depth == if change is :depth(typed) { typed } else { was.pan.depth }
  claim result.pan.fill_percent
    == if change is :fill_percent(fill) { fill } else { was.pan.fill_percent }
  claim every size: JarSize {
    result.jars.get(size) == match change {
      :jar_count(counted, typed) if counted == size => some(typed)
      :remove_jar_size(removed) if removed == size => none
      else => was.jars.get(size)
    }
  }

  var now = copy was
  match change {
    :sugar(typed) => now.sugar = typed
    :jar_count(size, typed) => now.jars[size] = typed
    :remove_jar_size(size) => now.jars.retain((other, _) => other != size)
    :sizing(chosen) => now.pan.sizing = chosen
    :holds(typed) => now.pan.holds = typed
    :width(typed) => now.pan.width = typed
    :depth(typed) => now.pan.depth = typed
    :fill_percent(percent) => now.pan.fill_percent = percent
  }

  now
}
