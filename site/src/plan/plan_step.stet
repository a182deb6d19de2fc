import icons { Icon }
import ../form
import ../journey
import ../rules/amounts
import ../rules/plan { Plan }
import ./boil_card { BoilCard }
import ./estimates_panel { EstimatesPanel }
import ./method { Method }
import ./printing
import ./wording

const boils_at_a_time = 12

pub view PlanStep() {
  plan = form.plan else return

  <div class="plan">
    <div class="cards">
      <Overview plan={plan}/>
      if not plan.boils.is_empty() {
        <Method title="Get ready" steps={method.getting_ready(plan)}/>
        <Boils plan={plan}/>
        <Method title="For each boil" steps={method.boiling()}/>
      }
    </div>
    <EstimatesPanel/>
    <p class="small-print">
      "These are estimates, and not a tested canning recipe. They make no promise about the set, or "
      "about how long anything keeps. To store jars out of the fridge, follow your local food safety advice."
    </p>
  </div>
}

view Overview(plan: Plan) {
  <section class="sheet overview">
    <hgroup>
      <h1 tabindex="-1" autofocus>{wording.title(plan, form.fruit, form.preserve)}</h1>
      <p>{wording.summary(plan)}</p>
    </hgroup>
    <Tally plan={plan}/>
    if plan.fruit_set_aside > 0 { <Freezer plan={plan}/> }
    if form.juice == :guessed and not plan.boils.is_empty() { <Guess juice={plan.base_used()}/> }
  </section>
}

view Tally(plan: Plan) {
  weighed = plan.batch.harvest.weighed

  <div class="bar" aria-hidden="true">
    <div style.width="{100 * plan.fruit_used / weighed}%"></div>
  </div>
  <dl class="tally">
    <div class="used"><dt>"used"</dt><dd>{amounts.weight(plan.fruit_used)}</dd></div>
    <div class="aside"><dt>"set aside"</dt><dd>{amounts.weight(plan.fruit_set_aside)}</dd></div>
    <div class="total"><dt>"your heap"</dt><dd>{amounts.weight(weighed)}</dd></div>
  </dl>
}

view Freezer(plan: Plan) {
  <div class="note freezer">
    <Icon name={icons.snowflake}/>
    <p>
      <strong>"Freeze {wording.what_to_freeze(plan.to_freeze(), form.fruit)}"</strong>
      <span>{wording.why_freeze(plan)}</span>
    </p>
  </div>
}

view Guess(juice: Int) {
  fn measure() {
    form.change_heap(:juice(:measured))
    journey.go_to(:branch)
  }

  <div class="note">
    <Icon name={icons.droplets}/>
    <p>
      <strong>"The {amounts.volume(juice)} of juice is a guess"</strong>
      <span>"Measure it before you weigh any sugar, and the boils will be worked out afresh."</span>
    </p>
    <button class="primary" on.click={measure()}>"My juice has dripped"</button>
  </div>
}

view Boils(plan: Plan) {
  var asked_for = boils_at_a_time
  live most_shown = if printing.is_under_way { plan.boils.size } else { @asked_for }

  for index, boil in plan.boils[..min(@most_shown, plan.boils.size)] key index {
    <BoilCard number={index + 1} boil={boil} pan={plan.batch.pan}/>
  }
  if plan.boils.size > @most_shown {
    <div class="sheet more">
      <p>
        "That's {@most_shown} of {plan.boils.size} boils. Could a neighbor lend you a bigger pan?"
      </p>
      <button on.click={@asked_for += boils_at_a_time}>"Show more boils"</button>
    </div>
  }
}
