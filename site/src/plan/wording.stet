// The plan's figures, put into words.
import ../rules/amounts
import ../rules/boils { Boil }
import ../rules/fruits { Fruit, Preserve }
import ../rules/jars { spoonful }
import ../rules/pan { Pan }
import ../rules/plan { Freezing, Plan }

pub fn title(plan: Plan, fruit: Fruit, preserve: Preserve) -> Text {
  if plan.boils.is_empty() { return "No {preserve.name} today, but nothing wasted" }
  "{fruit.flavor} {preserve.name}, in {plan.boils.size.with_noun("boil", "boils")}"
}

pub fn summary(plan: Plan) -> Text {
  if plan.boils.is_empty() { return "Your supplies won't stretch to a boil just yet." }
  made = amounts.roughly(plan.boils.sum(boil => boil.makes()))
  full = plan.jars().count(jar => jar.is_full()).with_noun("full jar", "full jars")
  sugar = "{amounts.weight(plan.sugar_used())} of your {amounts.weight(plan.batch.sugar)} of sugar"
  "About {made} in all, which is {full}. It takes {sugar}."
}

pub fn what_to_freeze(freezing: Freezing, fruit: Fruit) -> Text {
  var parts = List<Text>()
  if freezing.whole > 0 {
    parts.push("{amounts.weight(freezing.whole)} of {fruit.plural}")
  }

  if freezing.juice > 0 {
    juice = amounts.volume(freezing.juice)
    parts.push("{juice} of juice (from {amounts.weight(freezing.juiced)} of fruit)")
  }

  parts.join(" and ")
}

pub fn why_freeze(plan: Plan) -> Text {
  boiling = if plan.batch.harvest.has_dripped { "Boiling all the juice" } else { "Boiling it all" }
  sugar = "{amounts.weight(plan.batch.missing_sugar())} more sugar"
  room = "jars for another {amounts.volume(plan.batch.missing_room())}"
  match (plan.batch.missing_sugar() > 0, plan.batch.missing_room() > 0) {
    (true, true) => "Sugar and jars both run short. {boiling} would take {sugar}, and {room}."
    (true, false) => "The sugar runs short. {boiling} would take {sugar}."
    (false, true) => "The jars run short. {boiling} would take {room}."
    (false, false) => "That's the fruit that didn't go into your juice."
  }
}

// What goes in the pan, as pairs of a name and an amount.
pub fn ingredients(boil: Boil, fruit: Fruit, preserve: Preserve) -> List<(Text, Text)> {
  amount = boil.ingredients
  var lines = List<(Text, Text)>()
  if preserve == :jelly {
    lines.push(("Dripped juice", amounts.volume(amount.base)))
  } else {
    lines.push(("{fruit.chore.done} {fruit.plural}", amounts.weight(amount.base)))
  }

  lines.push(("Sugar", amounts.weight(amount.sugar)))
  if amount.water > 0 { lines.push(("Water", amounts.volume(amount.water))) }
  if amount.lemon > 0 { lines.push(("Lemon juice", amounts.volume(amount.lemon))) }
  lines
}

pub fn may_scorch(smaller: Pan?) -> Text {
  warning = "This boil is so shallow that it may scorch."
  suggested = smaller else return warning
  "{warning} Try it in a smaller pan, of at least {amounts.volume(suggested.capacity)}."
}

pub fn jars_filled(boil: Boil) -> Text {
  var full = Map<Int, Int>()
  for jar in boil.jars {
    if jar.is_full() { full.get_or_insert(jar.size, 0) += 1 }
  }

  var parts: List<Text> = full.map((size, count) => "{count} × {size} ml")
  for jar in boil.jars {
    if not jar.is_full() {
      parts.push("about {amounts.roughly(jar.holds)} in a jar for the fridge")
    }
  }

  if boil.over > spoonful or parts.is_empty() {
    parts.push("about {amounts.roughly(boil.over)} in a dish for the fridge")
  }

  parts.join(" + ")
}
