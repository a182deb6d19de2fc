// Her answers, which are saved in the browser as she gives them.
import storage
import ./rules/answers { Answers }
import ./rules/fruits { Fruit }

live store = storage.slot("answers", Answers {})

pub live given = @store.value

// The page is colored like a plum until she picks something.
pub live fruit = @given.fruit else Fruit.plum

pub fn pick(picked: Fruit) { @store.change(it => it.fruit = picked) }
