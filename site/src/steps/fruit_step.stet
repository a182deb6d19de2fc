import ../art/fruit { FruitIcon }
import ../form
import ../rules/fruits { Fruit }
import ./question { Problem, Question }

pub view FruitStep() {
  <Question
    title="What have you picked?"
    lead="Six quick steps, and you'll know what to boil, how many times, and which jars it will fill."
  >
    <FruitTiles/>
    if form.given.fruit is none { <Problem text="Pick a fruit to begin."/> }
  </Question>
}

view FruitTiles() {
  <div class="tiles" role="radiogroup" aria-label="Fruit">
    for choice in Fruit.all {
      <label class="tile fruit-{choice.name}">
        <input
          type="radio"
          name="fruit"
          aria-label={choice.label}
          checked={form.given.fruit == choice}
          on.change={form.pick(choice)}
        />
        <FruitIcon fruit={choice}/>
        <strong>{choice.label}</strong>
        <small>{choice.preserves().map(preserve => preserve.name).join(" or ")}</small>
      </label>
    }
  </div>
}
