import ../art/sugar { SugarBags }
import ../form
import ./question { AmountField, Question }
import ./supply_remark { SupplyRemark }

pub view SugarStep() {
  <Question
    title="How much sugar is in the cupboard?"
    lead="Plain white is fine. Count the open bag too."
  >
    view picture() { <SugarBags grams={form.sugar else 0}/> }
    <AmountField
      label="Weight of sugar"
      entry={:sugar}
      hint="Kilos, or write the unit, as in 750 g."
      text={form.kitchen.sugar}
      on.type={form.change_kitchen(:sugar(value))}
    />
    <SupplyRemark supply={:sugar}/>
  </Question>
}
