// Which step is showing. It's kept in the address, so that Back and a reload both work.
import router
import ./form
import ./rules/steps { Step }

live asked_for = Step.from_name(router.query("step") else "") else Step.fruit

pub live furthest = steps.first_open(form.given)
pub live step = if @furthest.is_before(@asked_for) { @furthest } else { @asked_for }

var stopped_at: Step? = none

// Nothing is marked as wrong until she has tried to move on.
pub live shows_problems = @stopped_at == @step

pub fn go_to(wanted: Step) {
  @stopped_at = none
  if wanted != @asked_for { router.push("?step={wanted.name}") }
}

pub fn go_on() {
  if @step.is_before(@furthest) and @step.next() is some(next) {
    go_to(next)
  } else {
    @stopped_at = @step
    point_out_problem()
  }
}

// Next is always in sight, but on a short screen the problem may not be.
action point_out_problem() {
  restart if running

  await next_draw()
  Window.focus_match(`[aria-invalid="true"], .problem[tabindex]`, 0)
}

// If the address were left running ahead of her answers, the first digit that she typed would
// whisk her away to a later step.
task keep_address_in_reach {
  restart on @asked_for, @step

  if @asked_for != @step { router.replace("?step={@step.name}") }
}
