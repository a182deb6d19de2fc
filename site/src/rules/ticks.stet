// Ticking a boil, unticking it, and correcting its jars.
import ./answers { Answers }
import ./boils { Boil }
import ./cupboard { Supplies, has_enough, is_exchanged, no_supplies }
import ./done { DoneBoil }
import ./entries { Entry }
import ./fruits { Fruit }
import ./heap { Heap }
import ./jars { Jar, JarSize }
import ./kitchen { Kitchen, is_her_shelf }
import ./progress { Progress }

// The card that she pressed. Her tab may not have heard of another's changes, so the card may no
// longer be the one that it was.
pub data Card { fruit: Fruit, number: Int }

// A tick has the boil that her card showed, and a correction has the size of each jar that it took.
pub type BoilChange = tick(Boil) | untick | correct_jars(List<JarSize>)

// Her answers after the change, or none if it's refused.
pub fn changed(was: Answers, card: Card, change: BoilChange) -> Answers? {
  claim if result is some(now) { was.fruit == card.fruit and has_same_answers(now, was) }

  if was.fruit != card.fruit { return none }
  match change {
    :tick(boil) => tick(was, card.number, boil)
    :untick => untick(was, card.number)
    :correct_jars(sizes) => correct_jars(was, card.number, sizes)
  }
}

// Nothing differs but this fruit's done boils, the plan that they're from, and the cupboard.
pub spec fn has_same_answers(now: Answers, was: Answers) -> Bool {
  now.fruit == was.fruit
    and identical(now.kitchen.pan, was.kitchen.pan)
    and identical(
      Heap { ..now.heap(), done: [], basis: none },
      Heap { ..was.heap(), done: [], basis: none },
    )
    and every other: Fruit {
      was.fruit == other or identical(now.heaps.get(other), was.heaps.get(other))
    }
}

fn tick(was: Answers, number: Int, boil: Boil) -> Answers? {
  spec done = was.heap().done
  spec out = Supplies { sugar: boil.ingredients.sugar, shelf: boil.jars.map(jar => jar.size) }

  // Just the next boil can be ticked, so never the same card twice running, and never from a guess.
  claim (result is not none)
    == (number == done.size + 1
      and not (was.heap().preserve == :jelly and was.heap().jelly.juice == :guessed)
      and Progress.of(was) is some(so_far)
      and so_far.to_do.first() == boil)

  // It's kept with her pan, and takes its sugar and jars.
  claim if result is some(now) {
    was.kitchen.pan.read() is some(pan) and now.heap().done == done + [DoneBoil { boil, pan }]
  }

  claim if result is some(now) {
    has_same_answers(now, was) and is_exchanged(now.kitchen, was.kitchen, no_supplies, out)
  }

  heap = was.heap()
  if heap.is_guessed() or number != heap.done.size + 1 { return none }
  so_far = try Progress.of(was)
  if so_far.to_do.first() != boil { return none }
  proof the_next_boil_is_stocked(so_far, was.kitchen, out)
  var now = Answers { ..was, kitchen: try cupboard.exchange(was.kitchen, out: supplies_in(boil)) }
  now.change_heap(it => {
    it.done.push(DoneBoil { boil, pan: so_far.rest.pan })
    it.basis = so_far.basis()
  })

  now
}

proof fn the_next_boil_is_stocked(so_far: Progress, kitchen: Kitchen, out: Supplies) {
  require so_far.to_do.size > 0 and out == supplies_in(so_far.to_do[0])
  require Entry.sugar.read(kitchen.sugar) == so_far.rest.sugar
    and is_her_shelf(so_far.rest.shelf, kitchen)
  claim has_enough(kitchen, no_supplies, out)

  prove out.sugar <= so_far.rest.sugar
  prove every size: Int {
    jars.empty(out.shelf, size) <= so_far.to_do.sum(boil => jars.filled(boil.jars, size))
  }

  prove every size: JarSize {
    kitchen.jar_count(size) == jars.empty(so_far.rest.shelf, size)
  }
}

fn untick(was: Answers, number: Int) -> Answers? {
  spec done = was.heap().done
  claim if result is some(now) {
    number == done.size
      and done.last() is some(latest)
      and now.heap().done == done[..done.size - 1]
      and has_same_answers(now, was)
      and is_exchanged(now.kitchen, was.kitchen, supplies_in(latest.boil), no_supplies)
  }

  heap = was.heap()
  if number != heap.done.size { return none }
  back = supplies_in((try heap.done.last()).boil)
  var now = Answers { ..was, kitchen: try cupboard.exchange(was.kitchen, back: back) }
  now.change_heap(it => it.done.truncate(number - 1))
  now
}

fn correct_jars(was: Answers, number: Int, sizes: [JarSize]) -> Answers? {
  spec done = was.heap().done

  // Only the latest boil's jars change, to full ones that she has.
  claim if result is some(now) {
    number == done.size
      and done.last() is some(latest)
      and now.heap().done.last() is some(corrected)
      and now.heap().done == done[..done.size - 1] + [corrected]
      and corrected.pan == latest.pan
      and corrected.boil == Boil { ..latest.boil, jars: corrected.boil.jars, over: 0 }
      and corrected.boil.jars.size == sizes.size
      and (every at, jar in corrected.boil.jars { jar.size == sizes[at] and jar.holds == jar.size })
      and has_same_answers(now, was)
      and has_enough(was.kitchen, supplies_in(latest.boil), supplies_in(corrected.boil))
      and is_exchanged(
        now.kitchen,
        was.kitchen,
        supplies_in(latest.boil),
        supplies_in(corrected.boil),
      )
  }

  heap = was.heap()
  if number != heap.done.size { return none }
  latest = try heap.done.last()
  boil = Boil { ..latest.boil, jars: sizes.map(size => Jar { size, holds: size }), over: 0 }
  kitchen =
    try cupboard.exchange(was.kitchen, back: supplies_in(latest.boil), out: supplies_in(boil))
  var now = Answers { ..was, kitchen }
  now.change_heap(it => it.done[number - 1].boil = copy boil)
  now
}

// Each size that a done boil could have taken, largest first, with those it has plus the empty
// ones.
pub fn most_jars(boil: Boil, kitchen: Kitchen) -> List<(JarSize, Int)> {
  var most = Map.of(kitchen.jar_sizes(), size => (size, kitchen.jar_count(size) else 0))
  for jar in boil.jars { most.get_or_insert(jar.size, 0) += 1 }
  most.map((size, count) => (size, count)).filter(pair => pair.1 > 0).sorted().reversed()
}

fn supplies_in(boil: Boil) -> Supplies {
  Supplies { sugar: boil.ingredients.sugar, shelf: boil.jars.map(jar => jar.size) }
}
