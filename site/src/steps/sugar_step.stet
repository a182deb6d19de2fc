import ../art/sugar { SugarBags }
import ../form
import ../rules/amounts
import ./question { AmountField, Question, Remark }

pub view SugarStep() {
  <Question
    title="How much sugar is in the cupboard?"
    lead="Plain white is fine. Count the open bag too."
  >
    view picture() { <SugarBags grams={form.sugar else 0}/> }
    <AmountField
      label="Weight of sugar"
      entry={:sugar}
      hint="Kilos, or write the unit, as in 750 g."
      text={form.kitchen.sugar}
      on.type={form.change_kitchen(:sugar(value))}
    />
    <SugarRemark/>
  </Question>
}

view SugarRemark() {
  harvest = form.rest else return

  if form.is_past_boiling { return }

  ratios = form.ratios else return
  needed = ratios.recipe().sugar_needed(harvest.base)

  <Remark>
    "Boiling {if form.has_done_boil { "the rest" } else { "it all" }} would take {amounts.weight(needed)}."
    match form.sugar {
      some(grams) if grams >= needed => " You have enough."
      some(_) if form.is_boiling_all_it_can => " Yours will do for the boils that are planned."
      some(
        grams
      ) => " You're {amounts.weight(needed - grams)} short, so some will go in the freezer."
      none => {}
    }
  </Remark>
}
