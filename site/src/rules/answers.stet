// All of her answers, and the batch that they add up to.
import json { Json }
import ./batch { Batch }
import ./done { Basis, DoneBoil, fruit_in }
import ./entries { Entry }
import ./fruits { Fruit }
import ./heap { Heap, could_have_given, is_answered, is_on_her_sliders, pips_in_muslin }
import ./kitchen { Kitchen, is_her_shelf }
import ./recipe { Recipe }

// Each fruit has a heap of its own, since the juice that dripped from her plums says nothing about
// her quinces.
pub data Answers {
  fruit: Fruit? = none,
  heaps: Map<Fruit, Heap> = Map(),
  kitchen: Kitchen = Kitchen {},
}

pub Answers is Json

// The answers about the fruit that she has picked.
pub fn Answers.heap(self) -> Heap {
  fruit = @fruit else return Heap {}
  @heaps.get(fruit) else Heap {}
}

pub fn Answers.change_heap(edit self, change: fn(edit Heap)) {
  // Whatever she does with this fruit, her answers about the others are waiting.
  claim every other: Fruit {
    @fruit == other or identical(@heaps.get(other), (old @heaps).get(other))
  }

  fruit = @fruit else return
  change(edit @heaps.get_or_insert(fruit, Heap {}))
}

// Everything that the rest of her heap is planned from, or none while a question is still open.
pub fn Answers.batch(self) -> Batch? { @batch_after(@heap().done) }

// What these boils leave of her heap, with her present sugar, jars, pan and sliders.
pub fn Answers.batch_after(self, done: [DoneBoil]) -> Batch? {
  claim (result is not none)
    == (@fruit is not none
      and is_answered(@heap())
      and could_have_given(@heap(), done)
      and Entry.sugar.read(@kitchen.sugar) is not none
      and @kitchen.shelf() is not none
      and @kitchen.pan.read() is not none)

  // The plan's promises are about this batch, so it has to hold just what she said.
  claim if result is some(batch) {
    Entry.fruit.read(@heap().weight) == batch.harvest.weighed + fruit_in(done)
      and Entry.sugar.read(@kitchen.sugar) == batch.sugar
      and @kitchen.pan.capacity() == batch.pan.capacity
      and @kitchen.pan.fill_percent == batch.pan.fill_percent
  }

  claim if result is some(batch) { is_her_shelf(batch.shelf, @kitchen) }
  claim if result is some(batch) and @fruit is some(picked) {
    @heap().rest_after(picked, done) == batch.harvest
      and is_on_her_sliders(batch.recipe, @heap(), picked)
  }

  claim if result is some(batch) and @fruit is some(picked) {
    batch.harvest.pips == pips_in_muslin(@heap(), picked, batch.harvest.weighed)
      and batch.recipe.pips * batch.harvest.base >= batch.harvest.pips * 1000
  }

  fruit = try @fruit
  harvest = try @heap().rest_after(fruit, done)
  ratios = try @heap().estimates(fruit)
  Batch {
    harvest,
    recipe: Recipe { ..ratios.recipe(), pips: harvest.pips_per_kilo() },
    sugar: try Entry.sugar.read(@kitchen.sugar),
    shelf: try @kitchen.shelf(),
    pan: try @kitchen.pan.read(),
  }
}

// What the plan that she last ticked from was made of. It's none if she has unticked every boil, or
// one from before that plan, or if her pan or her sliders are no longer as they were.
pub fn Answers.basis(self) -> Basis? {
  claim if result is some(kept) {
    not @heap().done.is_empty()
      and kept.done_before <= @heap().done.size
      and @would_give(kept.batch, @heap().done[..kept.done_before])
  }

  heap = @heap()
  kept = try heap.basis
  if heap.done.is_empty() or kept.done_before > heap.done.size { return none }
  if @would_give(kept.batch, heap.done[..kept.done_before]) { kept } else { none }
}

// Whether her present answers give this batch after these boils, but for its sugar and jars.
pub fn Answers.would_give(self, batch: Batch, done: [DoneBoil]) -> Bool {
  now = @batch_after(done) else return false
  now.harvest == batch.harvest and now.recipe == batch.recipe and now.pan == batch.pan
}
