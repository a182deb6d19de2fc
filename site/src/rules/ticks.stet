// Ticking a boil, and unticking it.
import ./answers { Answers }
import ./boils { Boil }
import ./cupboard { Supplies }
import ./done { DoneBoil }
import ./fruits { Fruit }
import ./progress { Progress }

// The card that she pressed. Her tab may not have heard of another's changes, so the card may no
// longer be the one that it was.
pub data Card { fruit: Fruit, number: Int }

// A tick has the boil that her card showed.
pub type BoilChange = tick(Boil) | untick

// Her answers after the change, or none if it's refused.
pub fn changed(was: Answers, card: Card, change: BoilChange) -> Answers? {
  if was.fruit != card.fruit { return none }
  match change {
    :tick(boil) => tick(was, card.number, boil)
    :untick => untick(was, card.number)
  }
}

fn tick(was: Answers, number: Int, boil: Boil) -> Answers? {
  heap = was.heap()
  if heap.is_guessed() or number != heap.done.size + 1 { return none }
  so_far = try Progress.of(was)
  if so_far.to_do.first() != boil { return none }
  var now = Answers { ..was, kitchen: try cupboard.exchange(was.kitchen, out: supplies_in(boil)) }
  now.change_heap(it => {
    it.done.push(DoneBoil { boil, pan: so_far.rest.pan })
    it.basis = so_far.basis()
  })

  now
}

fn untick(was: Answers, number: Int) -> Answers? {
  heap = was.heap()
  if number != heap.done.size { return none }
  back = supplies_in((try heap.done.last()).boil)
  var now = Answers { ..was, kitchen: try cupboard.exchange(was.kitchen, back: back) }
  now.change_heap(it => it.done.truncate(number - 1))
  now
}

fn supplies_in(boil: Boil) -> Supplies {
  Supplies { sugar: boil.ingredients.sugar, jars: boil.jars }
}
