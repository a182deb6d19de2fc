// What to do before the first boil, and during each one.
import ../form
import ../rules/amounts
import ../rules/fruits { Preserve }
import ../rules/progress { Progress }

pub view Method(title: Str, steps: List<Text>) {
  <section class="sheet method">
    <h2>{title}</h2>
    <ol>
      for step in steps { <li>{step}</li> }
    </ol>
  </section>
}

pub fn getting_ready(progress: Progress) -> List<Text> {
  fruit = "{amounts.weight(progress.fruit_to_do())} of {form.fruit.plural}"
  prepared = amounts.weight(progress.base_to_do())
  var steps: List<Text> = match form.preserve {
    :jam if form.heap.jam.weighed == :after => ["Weigh out {fruit}."]
    :jam => ["{form.fruit.chore.order} {fruit}, which should leave about {prepared}."]
    :marmalade => [
      "Squeeze {fruit}, and tie the pips and membranes in muslin, one bag to a boil.",
      "{peel_step()} Juice, flesh and any peel should come to about {prepared}.",
    ]
    :jelly if form.juice == :measured => [
      "Measure out {amounts.volume(progress.base_to_do())} of juice.",
    ]
    :jelly => [
      "Simmer {fruit} until soft, {simmering(progress)}. Keep it gentle, as the pan may be three quarters full.",
      "Let it drip through a jelly bag overnight. Don't squeeze, or it will cloud.",
    ]
  }

  steps.push("Wash your jars and lids, and keep them hot. Put a few saucers in the freezer.")
  steps
}

fn peel_step() -> Text {
  cut = if form.heap.marmalade.cut == :thick { "thickly" } else { "finely" }
  match form.heap.marmalade.peel {
    some(:whole) => "Shred all of the peel {cut}."
    some(:half) => "Shred half of the peel {cut}."
    some(:clear) | none => "Leave the peel out."
  }
}

fn simmering(progress: Progress) -> Text {
  ratios = form.ratios else panic("a plan always has estimates")
  lots = progress.rest.pan.simmer_lots(progress.fruit_to_do(), ratios.get(:simmering_water))
  water = if lots.water == 0 { "no water" } else { "{amounts.volume(lots.water)} of water" }
  if lots.count == 1 { return "with {water}" }
  "in {lots.count} lots of up to {amounts.weight(lots.fruit)}, each with {water}"
}

// A boil's level counts on half of its water going before the sugar goes in.
table first_step(preserve: Preserve, has_water: Bool) -> Str {
  :jam       | true  => "Simmer everything but the sugar with the lid off, until the fruit is soft and half the water has gone."
  :jam       | false => "Simmer everything but the sugar until the fruit is soft."
  :marmalade | true  => "Simmer everything but the sugar with the lid off, until it's tender and half the water has gone. Lift out the bag."
  :marmalade | false => "Simmer everything but the sugar until it's tender. Lift out the bag."
  :jelly     | _     => "Bring everything but the sugar to a simmer."
}

pub fn boiling(progress: Progress) -> List<Text> {
  first = first_step(form.preserve, progress.to_do.any(boil => boil.ingredients.water > 0))
  [
    "{first}",
    "Add the sugar, and stir over a low heat until it has all dissolved.",
    "Boil hard, and stay with it. It's ready near 105 °C, when a drop on a cold saucer wrinkles.",
    "Ladle it into hot jars and put the lids on. Rinse the pan before you use it again.",
  ]
}
