// What the page tests share: ways through the form, and readings of what it shows.
import test_tabs { BrowserTab, css, open_tab }

pub fn jump_to(tab: BrowserTab, step: Str) { tab.click(css("nav strong", text: step)) }

// Opens the page, and answers the first two steps.
pub fn start(fruit: Str, weight: Str, preserve: Str) -> BrowserTab {
  tab = open_tab("/")
  tab.click(fruit)
  tab.click("Next")
  tab.type("Weight of fruit", weight)
  tab.click(preserve)
  tab.click("Next")
  tab
}

// Goes as far as the Sugar step. `answer` is what she chooses for the stones, peel or juice.
pub fn to_sugar(fruit: Str, weight: Str, preserve: Str, answer: Str) -> BrowserTab {
  tab = start(fruit, weight, preserve)
  tab.click(answer)
  tab.click("Next")
  tab
}

// Goes as far as the Sugar step, with 4 kg of plums that come to 3,760 g once they're stoned.
pub fn start_plum_jam() -> BrowserTab { to_sugar("Plums", "4", "Jam", "Before stoning") }

// Goes as far as the Sugar step, with this much juice from 4 kg of plums, or from just `simmered`.
pub fn start_measured_jelly(juice: Str, simmered: Text? = none) -> BrowserTab {
  tab = start("Plums", "4", "Jelly")
  tab.click("Yes, it has")
  tab.type("Juice in the jug", juice)
  match simmered {
    some(weight) => tab.type("Fruit that it came from", weight)
    none => tab.click("I simmered all 4 kg")
  }

  tab.click("Next")
  tab
}

// Answers the Sugar, Jars and Pan steps, and stops short of "Make my plan". `jars` has pairs of a
// count and a size.
pub fn stock_up(tab: BrowserTab, sugar: Str, jars: [(Int, Int)], liters: Str) {
  tab.type("Weight of sugar", sugar)
  tab.click("Next")
  for (count, size) in jars {
    if not tab.is_visible("{size} ml jars") {
      tab.type("Another size, in ml", "{size}")
      tab.click("Add size")
    }

    tab.type("{size} ml jars", "{count}")
  }

  tab.click("Next")
  tab.type("It holds, to the brim", liters)
}

pub fn finish(tab: BrowserTab, sugar: Str, jars: [(Int, Int)], liters: Str) {
  stock_up(tab, sugar, jars, liters)
  tab.click("Make my plan")
}

// Goes to the plan for the plums of `start_plum_jam`, with too little sugar for them all.
pub fn plum_plan() -> BrowserTab {
  tab = start_plum_jam()
  finish(tab, "2.5", [(12, 370)], "6")
  tab
}

// Goes to the plan for jam from plums that were weighed after stoning.
pub fn stoned_plums(
  weight: Str,
  sugar: Str,
  jars: (Int, Int) = (20, 370),
  liters: Str = "6",
) -> BrowserTab {
  tab = to_sugar("Plums", weight, "Jam", "After stoning")
  finish(tab, sugar, [jars], liters)
  tab
}

// The weights on the cards when 5 kg of those plums are boiled, in the usual jars and pan.
pub const full_boil: List<Text> = ["1.273 kg", "1.02 kg", "130 ml"]
pub const four_boils = full_boil + full_boil + full_boil + ["1.181 kg", "940 g", "120 ml"]

// Goes to the plan for a jelly whose juice is a guess, with twenty 250 ml jars.
pub fn guessed_jelly(fruit: Str, weight: Str, sugar: Str, liters: Str) -> BrowserTab {
  tab = to_sugar(fruit, weight, "Jelly", "Not yet")
  finish(tab, sugar, [(20, 250)], liters)
  tab
}

// From a guessed jelly's plan, measures its juice, presses the button that says what she simmered,
// and comes back.
pub fn measure_juice(tab: BrowserTab, juice: Str, simmered: Str) {
  tab.click("My juice has dripped")
  tab.type("Juice in the jug", juice)
  tab.click("I simmered {simmered}")
  jump_to(tab, "Plan")
}

pub fn retype_sugar(tab: BrowserTab, sugar: Str) {
  jump_to(tab, "Sugar")
  tab.type("Weight of sugar", sugar)
  jump_to(tab, "Plan")
}

pub fn retype_jars(tab: BrowserTab, count: Int, size: Int) {
  jump_to(tab, "Jars")
  tab.type("{size} ml jars", "{count}")
  jump_to(tab, "Plan")
}

// Corrects the jars of the done boil with this number. `jars` has pairs of a count and a size.
pub fn correct(tab: BrowserTab, number: Int, jars: [(Str, Int)]) {
  for (count, size) in jars { tab.type("{size} ml jars that boil {number} took", count) }
  tab.click("Correct the jars")
}

pub fn heading(tab: BrowserTab) -> Text { tab.texts(css("h1")).join("") }
pub fn problems(tab: BrowserTab) -> List<Text> { tab.texts(css(".problem")) }

// The fruit that's used, the fruit that's set aside, and the whole heap.
pub fn tally(tab: BrowserTab) -> List<Text> { tab.texts(css(".tally dd")) }

pub fn how_far(tab: BrowserTab) -> List<Text> { tab.texts(css(".how-far p")) }
pub fn freezer_note(tab: BrowserTab) -> List<Text> { tab.texts(css(".freezer p > *")) }
pub fn method_steps(tab: BrowserTab) -> List<Text> { tab.texts(css(".method li")) }

// These four read each boil's card in turn.
pub fn shares(tab: BrowserTab) -> List<Text> { tab.texts(css(".share")) }
pub fn weights(tab: BrowserTab) -> List<Text> { tab.texts(css(".boil dd")) }
pub fn levels(tab: BrowserTab) -> List<Text> { tab.texts(css(".pan figcaption")) }
pub fn jars_filled(tab: BrowserTab) -> List<Text> { tab.texts(css(".jars figcaption")) }

// How a card words its share.
pub fn from_heap(weight: Str) -> Text { "from {weight} of your heap" }

// The boils whose boxes she can press.
pub fn pressable(tab: BrowserTab) -> List<Int> {
  List
    .filled_by(shares(tab).size, at => Int(at) + 1)
    .filter(number => tab.is_enabled("Boil {number} done"))
}

// What the Sugar and Jars steps show. It then goes back to the plan.
pub fn cupboard(tab: BrowserTab, size: Int = 370) -> List<Text> {
  jump_to(tab, "Sugar")
  sugar = tab.value("Weight of sugar")
  jump_to(tab, "Jars")
  count = tab.value("{size} ml jars")
  jump_to(tab, "Plan")
  [sugar, count]
}

// What the Sugar and Jars steps say of her supplies. It then goes back to the plan.
pub fn remarks(tab: BrowserTab) -> List<Text> {
  var said = List<Text>()
  for step in ["Sugar", "Jars"] {
    jump_to(tab, step)
    said.append(tab.texts(css(".remark")))
  }

  jump_to(tab, "Plan")
  said
}
