// The boils that she has ticked off. A tick is kept under the boil's weights, so it doesn't carry
// over to a different boil when the plan changes.
import json { Json }
import storage
import ./form
import ./rules/boils { Boil }

data Ticks { names: List<Text> = [] }
Ticks is Json

live ticks = storage.slot("ticks", Ticks {})

pub fn is_done(number: Int, boil: Boil) -> Bool { @ticks.value.names.has(name_of(number, boil)) }

pub fn set_done(number: Int, boil: Boil, is_ticked: Bool) {
  name = name_of(number, boil)
  @ticks.change(it => {
    it.names.retain(other => other != name)
    if is_ticked { it.names.push(name) }
  })
}

pub fn clear() { @ticks.set(Ticks {}) }

fn name_of(number: Int, boil: Boil) -> Text {
  amount = boil.ingredients
  "{form.fruit.name} {form.preserve.name} {number}: {amount.base} {amount.sugar} {amount.water} {amount.lemon}"
}
