// Her answers, which are saved in the browser as she gives them.
import storage
import ./rules/answers { Answers }
import ./rules/entries { Entry }
import ./rules/estimates { Adjustments }
import ./rules/fruits { Fruit }
import ./rules/heap { Heap }
import ./rules/jars { JarSize }
import ./rules/kitchen { Kitchen }
import ./rules/plan as plans { Plan }
import ./rules/recipe { Amount }

live store = storage.slot("answers", Answers {})

pub live given = @store.value

// The page is colored like a plum until she picks something.
pub live fruit = @given.fruit else Fruit.plum
pub live picked = @given.heap()
pub live weighed = Entry.fruit.read(@picked.weight)
pub live preserve = @picked.preserve else @fruit.preserves()[0]
pub live juice = if @preserve == :jelly { @picked.jelly.juice } else { none }
pub live harvest = @picked.harvest(@fruit)
pub live ratios = @picked.estimates(@fruit)

pub live supplies = @given.kitchen
pub live sugar = Entry.sugar.read(@supplies.sugar)
pub live shelf = @supplies.shelf()

pub live plan = @given.batch().map(batch => Plan(batch))

pub fn clear() { @store.set(Answers {}) }

pub fn pick(choice: Fruit) { @store.change(it => it.fruit = choice) }

pub fn change_heap(change: pure fn(edit Heap)) { @store.change(it => it.change_heap(change)) }

pub fn change_adjustments(change: pure fn(edit Adjustments)) {
  change_heap(it => it.change_adjustments(change))
}

// If the guessed plan had her freeze some fruit, then her juice most likely came from just the
// rest. That's suggested for her to check, in place of whatever an earlier guess suggested.
pub fn measure_juice() {
  suggested: Amount? = match @plan {
    some(guess) if guess.fruit_used > 0 and guess.fruit_set_aside > 0 => guess.fruit_used
    else => none
  }

  change_heap(it => {
    it.jelly.juice = :measured
    it.jelly.suggested = suggested
  })
}

pub fn change_kitchen(change: pure fn(edit Kitchen)) {
  @store.change(it => change(edit it.kitchen))
}

pub fn set_jar_count(size: JarSize, count: Str) { change_kitchen(it => it.jars[size] = count) }

pub fn remove_jar_size(size: JarSize) {
  change_kitchen(it => it.jars.retain((other, _) => other != size))
}
