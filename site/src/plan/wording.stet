// The plan's figures, put into words.
import ../rules/amounts
import ../rules/boils { Boil }
import ../rules/freezing { Freezing, Reason }
import ../rules/fruits { Fruit, Preserve }
import ../rules/jars { spoonful }
import ../rules/pan { Pan }
import ../rules/progress { Progress }

pub fn title(progress: Progress, fruit: Fruit, preserve: Preserve) -> Text {
  count = progress.all_boils().size
  if count == 0 { return "No {preserve.name} today, but nothing wasted" }
  "{fruit.flavor} {preserve.name}, in {count.with_noun("boil", "boils")}"
}

pub fn summary(progress: Progress) -> Text {
  boils = progress.all_boils()
  if boils.is_empty() { return "Your supplies won't stretch to a boil just yet." }
  made = amounts.roughly(boils.sum(boil => boil.makes()))
  full = boils.sum(boil => boil.jars.count(jar => jar.is_full())).with_noun("full jar", "full jars")
  in_all = "About {made} in all, which is {full}."
  if progress.to_do.is_empty() { return in_all }
  needed = amounts.weight(progress.sugar_to_do())
  subject = if progress.done.is_empty() { "It" } else { "What's still to do" }
  "{in_all} {subject} takes {needed} of your {amounts.weight(progress.rest.sugar)} of sugar."
}

pub fn how_far(progress: Progress) -> Text {
  count = "{progress.done.size} of {progress.all_boils().size.with_noun("boil", "boils")} done"
  if progress.to_do.is_empty() { "You've finished, with {count}" } else { count }
}

pub fn what_to_freeze(freezing: Freezing, fruit: Fruit) -> Text {
  var parts = List<Text>()
  if freezing.whole > 0 {
    parts.push("{amounts.weight(freezing.whole)} of {fruit.plural}")
  }

  if freezing.juice > 0 {
    juice = amounts.volume(freezing.juice)
    parts.push("{juice} of juice (from {amounts.weight(freezing.juiced)} of fruit)")
  }

  parts.join(" and ")
}

pub fn why_freeze(reason: Reason, has_dripped: Bool) -> Text {
  boiling = if has_dripped { "Boiling all the juice" } else { "Boiling it all" }
  match reason {
    :crumb if has_dripped => "That juice is too little to boil."
    :crumb => "That's too little to boil."
    :not_simmered => "That's the fruit that didn't go into your juice."
    :short_of_sugar(grams) => "The sugar runs short. {boiling} would take {more_sugar(grams)}."
    :short_of_jars(room) => "The jars run short. {boiling} would take {more_jars(room)}."
    :short_of_both(grams, room) => "Sugar and jars both run short. {boiling} would take {more_sugar(grams)}, and {more_jars(room)}."
  }
}

fn more_sugar(grams: Int) -> Text { "{amounts.weight(grams)} more sugar" }
fn more_jars(room: Int) -> Text { "jars for another {amounts.volume(room)}" }

// What goes in the pan, as pairs of a name and an amount.
pub fn ingredients(boil: Boil, fruit: Fruit, preserve: Preserve) -> List<(Text, Text)> {
  amount = boil.ingredients
  var lines = List<(Text, Text)>()
  if preserve == :jelly {
    lines.push(("Dripped juice", amounts.volume(amount.base)))
  } else {
    lines.push(("{fruit.chore.done} {fruit.plural}", amounts.weight(amount.base)))
  }

  lines.push(("Sugar", amounts.weight(amount.sugar)))
  if amount.water > 0 { lines.push(("Water", amounts.volume(amount.water))) }
  if amount.lemon > 0 { lines.push(("Lemon juice", amounts.volume(amount.lemon))) }
  lines
}

pub fn may_scorch(smaller: Pan?) -> Text {
  warning = "This boil is so shallow that it may scorch."
  suggested = smaller else return warning
  "{warning} Try it in a smaller pan, of at least {amounts.volume(suggested.capacity)}."
}

pub fn jars_filled(boil: Boil) -> Text {
  if boil.makes() == 0 { return "No jars" }
  var full = Map<Int, Int>()
  for jar in boil.jars {
    if jar.is_full() { full.get_or_insert(jar.size, 0) += 1 }
  }

  var parts: List<Text> = full.map((size, count) => "{count} × {size} ml")
  for jar in boil.jars {
    if not jar.is_full() {
      parts.push("about {amounts.roughly(jar.holds)} in a jar for the fridge")
    }
  }

  if boil.over > spoonful or parts.is_empty() {
    parts.push("about {amounts.roughly(boil.over)} in a dish for the fridge")
  }

  parts.join(" + ")
}
