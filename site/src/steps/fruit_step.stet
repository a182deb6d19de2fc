import ../art/fruit { FruitIcon }
import ../form
import ../rules/fruits { Fruit }

pub view FruitStep() {
  <div class="tiles" role="radiogroup" aria-label="Fruit">
    for choice in Fruit.all {
      <label class="tile fruit-{choice.name}">
        <input
          type="radio"
          name="fruit"
          aria-label={choice.label}
          checked={form.given.fruit == choice}
          on.change={form.pick(choice)}
        />
        <FruitIcon fruit={choice}/>
        <strong>{choice.label}</strong>
        <small>{choice.preserves().map(preserve => preserve.name).join(" or ")}</small>
      </label>
    }
  </div>
}
