// What the Sugar and Jars steps say of her supplies.
import ../form
import ../rules/amounts
import ../rules/freezing { Held, Supply }
import ./question { Remark }

pub view SupplyRemark(supply: Supply) {
  need = form.need_of(supply) else return
  boiling = if form.has_done_boil { "Boiling the rest" } else { "Boiling it all" }

  <Remark>
    match supply {
      :sugar => "{boiling} would take {amounts.weight(need.amount)}."
      :jars => "{boiling} would make about {amounts.roughly(need.amount)}."
    }
    if need.held is some(held) { " {judge(supply, held, need.amount)}" }
  </Remark>
}

fn judge(supply: Supply, held: Held, needed: Int) -> Text {
  jars_hold = "Your jars hold {amounts.volume(held.amount)}"
  match (supply, held.verdict) {
    (:sugar, :enough) => "You have enough."
    (:sugar, :enough_for_her_plan) => "Yours will do for the boils that are planned."
    (:sugar, :short) =>
      "You're {amounts.weight(needed - held.amount)} short, so some will go in the freezer."
    (:jars, :enough) => "{jars_hold}, which is enough."
    (:jars, :enough_for_her_plan) => "{jars_hold}, which will do for the boils that are planned."
    (:jars, :short) => "{jars_hold}, so some will go in the freezer."
  }
}
