// The row of steps along the top, with what she answered at each.
import icons { Icon }
import ./form
import ./journey
import ./rules/amounts
import ./rules/steps { Step }

pub view Trail() {
  <nav aria-label="Steps">
    <ol>
      for step in Step.all {
        is_done = step.is_before(journey.furthest)
        <li class.done={is_done}>
          <button
            class="plain"
            aria-current={if step == journey.step { "step" }}
            disabled={journey.furthest.is_before(step)}
            on.click={journey.go_to(step)}
          >
            <span class="dot" aria-hidden="true">
              if is_done { <Icon name={icons.check}/> } else { "{Int(step) + 1}" }
            </span>
            <strong>{name_of(step)}</strong>
            if is_done { <small>{answer_at(step) else ""}</small> }
          </button>
        </li>
      }
    </ol>
  </nav>
}

fn name_of(step: Step) -> Text {
  match step {
    :fruit => "Fruit"
    :heap => "Heap"
    :branch => match form.preserve {
      :jam => "Prep"
      :marmalade => "Peel"
      :jelly => "Juice"
    }
    :sugar => "Sugar"
    :jars => "Jars"
    :pan => "Pan"
    :plan => "Plan"
  }
}

fn answer_at(step: Step) -> Text? {
  match step {
    :fruit => "{form.fruit.label}"
    :heap => "{amounts.weight(try form.weighed)} for {form.preserve.name}"
    :branch => branch_answer()
    :sugar => amounts.weight(try form.sugar)
    :jars => (try form.shelf).size.with_noun("jar", "jars")
    :pan => amounts.volume(try form.kitchen.pan.capacity())
    :plan => none
  }
}

fn branch_answer() -> Text? {
  match form.preserve {
    :jam => "{(try form.heap.jam.weighed).name} {form.fruit.chore.doing}"
    :marmalade => match try form.heap.marmalade.peel {
      :whole => "all of it"
      :half => "half of it"
      :clear => "none"
    }
    :jelly => "{(try form.heap.jelly.juice).name}"
  }
}
