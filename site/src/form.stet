// Her answers, which are saved in the browser as she gives them. Her done boils are saved with
// them, so a tick and what it takes from the cupboard are one write.
import storage
import ./rules/answers { Answers }
import ./rules/changes { Change, HeapChange, KitchenChange }
import ./rules/entries { Entry }
import ./rules/freezing { Need, Supply }
import ./rules/fruits { Fruit }
import ./rules/progress { Progress }
import ./rules/ticks { BoilChange, Card }

live store = storage.slot("answers", Answers {})

pub live given = @store.value

// The page is colored like a plum until she picks something.
pub live fruit = @given.fruit else Fruit.plum
pub live heap = @given.heap()
pub live weighed = Entry.fruit.read(@heap.weight)
pub live preserve = @heap.preserve else @fruit.preserves()[0]
pub live juice = if @preserve == :jelly { @heap.jelly.juice } else { none }
pub live harvest = @heap.harvest(@fruit)
pub live has_done_boil = not @heap.done.is_empty()
pub live ratios = @heap.estimates(@fruit)

pub live kitchen = @given.kitchen
pub live sugar = Entry.sugar.read(@kitchen.sugar)
pub live shelf = @kitchen.shelf()

pub live progress = Progress.of(@given)

pub fn need_of(supply: Supply) -> Need? { Need.of(@given, supply, () => @progress) }

pub fn clear() { @store.set(Answers {}) }

pub fn pick(choice: Fruit) { save(:fruit(choice)) }
pub fn start_new_heap(choice: Fruit) { save(:new_heap(choice)) }
pub fn change_heap(change: HeapChange) { save(:heap(change)) }
pub fn change_kitchen(change: KitchenChange) { save(:kitchen(change)) }

pub fn change_boil(number: Int, change: BoilChange) {
  save(:boil(Card { fruit: @fruit, number }, change))
}

fn save(change: Change) { @store.change(it => changes.apply(edit it, change)) }
