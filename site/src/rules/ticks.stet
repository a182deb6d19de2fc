// Ticking a boil, unticking it, and correcting its jars.
import ./answers { Answers }
import ./boils { Boil }
import ./cupboard { Supplies }
import ./done { DoneBoil }
import ./fruits { Fruit }
import ./jars { Jar, JarSize }
import ./kitchen { Kitchen }
import ./progress { Progress }

// The card that she pressed. Her tab may not have heard of another's changes, so the card may no
// longer be the one that it was.
pub data Card { fruit: Fruit, number: Int }

// A tick has the boil that her card showed, and a correction has the size of each jar that it took.
pub type BoilChange = tick(Boil) | untick | correct_jars(List<JarSize>)

// Her answers after the change, or none if it's refused.
pub fn changed(was: Answers, card: Card, change: BoilChange) -> Answers? {
  if was.fruit != card.fruit { return none }
  match change {
    :tick(boil) => tick(was, card.number, boil)
    :untick => untick(was, card.number)
    :correct_jars(sizes) => correct_jars(was, card.number, sizes)
  }
}

fn tick(was: Answers, number: Int, boil: Boil) -> Answers? {
  heap = was.heap()
  if heap.is_guessed() or number != heap.done.size + 1 { return none }
  so_far = try Progress.of(was)
  if so_far.to_do.first() != boil { return none }
  var now = Answers { ..was, kitchen: try cupboard.exchange(was.kitchen, out: supplies_in(boil)) }
  now.change_heap(it => {
    it.done.push(DoneBoil { boil, pan: so_far.rest.pan })
    it.basis = so_far.basis()
  })

  now
}

fn untick(was: Answers, number: Int) -> Answers? {
  heap = was.heap()
  if number != heap.done.size { return none }
  back = supplies_in((try heap.done.last()).boil)
  var now = Answers { ..was, kitchen: try cupboard.exchange(was.kitchen, back: back) }
  now.change_heap(it => it.done.truncate(number - 1))
  now
}

fn correct_jars(was: Answers, number: Int, sizes: [JarSize]) -> Answers? {
  heap = was.heap()
  if number != heap.done.size { return none }
  latest = try heap.done.last()
  boil = Boil { ..latest.boil, jars: sizes.map(size => Jar { size, holds: size }), over: 0 }
  stock = try cupboard.exchange(was.kitchen, back: supplies_in(latest.boil), out: supplies_in(boil))
  var now = Answers { ..was, kitchen: stock }
  now.change_heap(it => it.done[number - 1].boil = copy boil)
  now
}

// Each size that a done boil could have taken, largest first, with those it has plus the empty
// ones.
pub fn most_jars(boil: Boil, stock: Kitchen) -> List<(JarSize, Int)> {
  var most = Map.of(stock.jar_sizes(), size => (size, stock.jar_count(size) else 0))
  for jar in boil.jars { most.get_or_insert(jar.size, 0) += 1 }
  most.map((size, count) => (size, count)).filter(pair => pair.1 > 0).sorted().reversed()
}

fn supplies_in(boil: Boil) -> Supplies {
  Supplies { sugar: boil.ingredients.sugar, jars: boil.jars }
}
