// Ways through the form, for the page tests to share.
import test_tabs { BrowserTab, css, open_tab }

pub fn heading(tab: BrowserTab) -> Text { tab.texts(css("h1")).join("") }
pub fn problems(tab: BrowserTab) -> List<Text> { tab.texts(css(".problem")) }
pub fn jump_to(tab: BrowserTab, step: Str) { tab.click(css("nav strong", text: step)) }

// Opens the page, and answers the first two steps.
pub fn start(fruit: Str, weight: Str, preserve: Str) -> BrowserTab {
  tab = open_tab("/")
  tab.click(fruit)
  tab.click("Next")
  tab.type("Weight of fruit", weight)
  tab.click(preserve)
  tab.click("Next")
  tab
}

// Goes as far as the sugar, with 4 kg of plums that come to 3,760 g once they're stoned.
pub fn start_plum_jam() -> BrowserTab {
  tab = start("Plums", "4", "Jam")
  tab.click("Before stoning")
  tab.click("Next")
  tab
}

// Answers the sugar, jars and pan steps. `jars` has pairs of a count and a size.
pub fn finish(tab: BrowserTab, sugar: Str, jars: [(Int, Int)], liters: Str) {
  tab.type("Weight of sugar", sugar)
  tab.click("Next")
  for (count, size) in jars { tab.type("{size} ml jars", "{count}") }
  tab.click("Next")
  tab.type("It holds, to the brim", liters)
  tab.click("Make my plan")
}

// The fruit that's used, the fruit that's set aside, and the whole heap.
pub fn tally(tab: BrowserTab) -> List<Text> { tab.texts(css(".tally dd")) }
pub fn weights(tab: BrowserTab) -> List<Text> { tab.texts(css(".boil dd")) }
pub fn freezer_note(tab: BrowserTab) -> List<Text> { tab.texts(css(".freezer p > *")) }

// Goes to the plan for 6 kg of stoned plums, with 4 kg of sugar, 370 ml jars and a 6 L pan.
pub fn the_plums(jars: Int = 20) -> BrowserTab {
  tab = start("Plums", "6", "Jam")
  tab.click("After stoning")
  tab.click("Next")
  finish(tab, "4", [(jars, 370)], "6")
  tab
}

// What the Sugar and Jars steps show. It then goes back to the plan.
pub fn cupboard(tab: BrowserTab, size: Int = 370) -> List<Text> {
  jump_to(tab, "Sugar")
  sugar = tab.value("Weight of sugar")
  jump_to(tab, "Jars")
  count = tab.value("{size} ml jars")
  jump_to(tab, "Plan")
  [sugar, count]
}

pub fn retype_sugar(tab: BrowserTab, sugar: Str) {
  jump_to(tab, "Sugar")
  tab.type("Weight of sugar", sugar)
  jump_to(tab, "Plan")
}

// What the Sugar and Jars steps say of her supplies. It then goes back to the plan.
pub fn remarks(tab: BrowserTab) -> List<Text> {
  var said = List<Text>()
  for step in ["Sugar", "Jars"] {
    jump_to(tab, step)
    said.append(tab.texts(css(".remark")))
  }

  jump_to(tab, "Plan")
  said
}
