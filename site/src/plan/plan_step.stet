import icons { Icon }
import ../form
import ../journey
import ../new_heap { NewHeapButton }
import ../rules/amounts
import ../rules/freezing { Freezing, Reason }
import ../rules/progress { Progress }
import ./boil_card { BoilCard }
import ./estimates_panel { EstimatesPanel }
import ./method { Method }
import ./printing
import ./wording

const boils_at_a_time = 12

pub view PlanStep() {
  progress = form.progress else return
  has_more = not progress.to_do.is_empty()

  <div class="plan">
    <div class="cards">
      <Overview progress={progress}/>
      if has_more {
        <Method title="Get ready" steps={method.getting_ready(progress)}/>
      }
      <Boils progress={progress}/>
      if has_more {
        <Method title="For each boil" steps={method.boiling(progress)}/>
      }
    </div>
    <EstimatesPanel/>
    <p class="small-print">
      "These are estimates, and not a tested canning recipe. They make no promise about the set, or "
      "about how long anything keeps. To store jars out of the fridge, follow your local food safety advice."
    </p>
  </div>
}

view Overview(progress: Progress) {
  <section class="sheet overview">
    <hgroup>
      <h1 tabindex="-1" autofocus>{wording.title(progress, form.fruit, form.preserve)}</h1>
      <p>{wording.summary(progress)}</p>
    </hgroup>
    <Tally progress={progress}/>
    if not progress.done.is_empty() { <HowFar progress={progress}/> }
    if Reason.of(progress) is some(reason) { <Freezer progress={progress} reason={reason}/> }
    if form.juice == :guessed and not progress.to_do.is_empty() {
      <Guess juice={progress.base_to_do()}/>
    }
  </section>
}

view Tally(progress: Progress) {
  (used, set_aside, weighed) =
    (progress.fruit_used(), progress.plan.fruit_set_aside, progress.weighed())

  <div class="bar" aria-hidden="true">
    <div style.width="{100 * used / weighed}%"></div>
  </div>
  <dl class="tally">
    <div class="used"><dt>"used"</dt><dd>{amounts.weight(used)}</dd></div>
    <div class="aside"><dt>"set aside"</dt><dd>{amounts.weight(set_aside)}</dd></div>
    <div class="total"><dt>"your heap"</dt><dd>{amounts.weight(weighed)}</dd></div>
  </dl>
}

view HowFar(progress: Progress) {
  <div class="note how-far">
    <Icon name={icons.circle_check}/>
    <p role="status"><strong>{wording.how_far(progress)}</strong></p>
    <NewHeapButton/>
  </div>
}

view Freezer(progress: Progress, reason: Reason) {
  <div class="note freezer">
    <Icon name={icons.snowflake}/>
    <p>
      <strong>"Freeze {wording.what_to_freeze(Freezing.of(progress.plan), form.fruit)}"</strong>
      <span>{wording.why_freeze(reason, progress.rest.harvest.has_dripped)}</span>
    </p>
  </div>
}

view Guess(juice: Int) {
  fn measure() {
    form.change_heap(:juice(:measured))
    journey.go_to(:branch)
  }

  <div class="note">
    <Icon name={icons.droplets}/>
    <p>
      <strong>"The {amounts.volume(juice)} of juice is a guess"</strong>
      <span>"Measure it before you weigh any sugar, and the boils will be worked out afresh."</span>
    </p>
    <button class="primary" on.click={measure()}>"My juice has dripped"</button>
  </div>
}

view Boils(progress: Progress) {
  var asked_for = boils_at_a_time
  live boils = progress.all_boils()
  live done = progress.done.size

  // Done boils don't count toward the dozen, so the next one is always there to tick.
  live most_shown = if printing.is_under_way { @boils.size } else { @done + @asked_for }

  for index, boil in @boils[..min(@most_shown, @boils.size)] key index {
    pan = progress.done.get(index)?.pan else progress.rest.pan
    <BoilCard number={index + 1} boil={boil} pan={pan} boils_done={@done}/>
  }
  if @boils.size > @most_shown {
    <div class="sheet more">
      <p>"That's {@most_shown} of {@boils.size} boils. Could a neighbor lend you a bigger pan?"</p>
      <button on.click={@asked_for += boils_at_a_time}>"Show more boils"</button>
    </div>
  }
}
