import ../art/scales { Scales }
import ../form
import ../rules/fruits { Preserve }
import ./question { AmountField, Choice, Choices, Question }

pub view HeapStep() {
  <Question
    title="Lovely {form.fruit.plural}! How big is the heap?"
    lead="Weigh the lot. If it's more than your kitchen can take, the plan will say how much to freeze."
  >
    view picture() { <Scales fruit={form.fruit} grams={form.weighed else 0}/> }
    <AmountField
      label="Weight of fruit"
      entry={:fruit}
      hint="Kilos, or write the unit, as in 800 g or 6 lb 4 oz."
      text={form.heap.weight}
      on.type={form.change_heap(:weight(value))}
    />
    <Choices legend="What will they become?" is_answered={form.heap.preserve is not none}>
      for preserve in form.fruit.preserves() {
        <Choice
          group="preserve"
          label={preserve.label}
          detail={describe(preserve)}
          is_chosen={form.heap.preserve == preserve}
          on.choose={form.change_heap(:preserve(preserve))}
        />
      }
    </Choices>
  </Question>
}

table describe(preserve: Preserve) -> Str {
  :jam       => "Thick and fruity, and done in an afternoon"
  :marmalade => "Bittersweet, with as much peel as you like"
  :jelly     => "Clear as glass, from juice that drips overnight"
}
