// The boils that she has ticked off. A tick is kept under the boil's weights, so it doesn't carry
// over to a different boil when the plan changes.
import storage
import ./form
import ./rules/boils { Boil }

live ticks = storage.slot("ticks", List<Text>())

pub fn is_done(number: Int, boil: Boil) -> Bool { @ticks.value.has(name_of(number, boil)) }

pub fn set_done(number: Int, boil: Boil, is_ticked: Bool) {
  name = name_of(number, boil)
  @ticks.change(names => {
    names.retain(other => other != name)
    if is_ticked { names.push(name) }
  })
}

pub fn clear() { @ticks.set([]) }

fn name_of(number: Int, boil: Boil) -> Text {
  amount = boil.ingredients
  "{form.fruit.name} {form.preserve.name} {number}: {amount.base} {amount.sugar} {amount.water} {amount.lemon}"
}
