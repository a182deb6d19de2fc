import icons { Icon }
import ../form
import ../rules/estimates { Estimate, Estimates }
import ../slider { Slider }
import ../steps/pan_step { FillSlider }

pub view EstimatesPanel() {
  ratios = form.ratios else return
  shown = form.heap.estimates_in_play()

  <aside class="sheet" aria-label="Estimates">
    <h2>"Estimates"</h2>
    <p>"Every crop is different, so these are rules of thumb. Slide one, and the plan follows."</p>
    for estimate in shown { <EstimateSlider estimate={estimate} ratios={ratios}/> }
    <button
      disabled={shown.all(estimate => ratios.is_as_usual(estimate))}
      on.click={form.change_heap(:usual_recipe)}
    >
      <Icon name={icons.undo_2}/>
      "Back to the usual recipe"
    </button>
    <FillSlider/>
  </aside>
}

view EstimateSlider(estimate: Estimate, ratios: Estimates) {
  <Slider
    label={label_for(estimate, ratios)}
    amount={ratios.get(estimate)}
    unit={estimate.unit}
    least={estimate.least}
    most={estimate.most}
    step={estimate.step}
    on.slide={form.change_heap(:estimate(estimate, value))}
  />
}

fn label_for(estimate: Estimate, ratios: Estimates) -> Text {
  base = if ratios.preserve == :jelly { "liter" } else { "kilo" }
  match estimate {
    :scraps => "Lost as {ratios.fruit.chore.scraps}"
    :peel => "Share that's peel"
    :simmering_water => "Water per kilo"
    :juice => "Juice per kilo"
    :sugar => "Sugar per {base}"
    :water => "Water per {base}"
    :lemon => "Lemon juice per {base}"
    :boiled_off => "Boils down by"
  }
}
