// Ways through the form, for the page tests to share.
import test_tabs { BrowserTab, css, open_tab }

pub fn heading(tab: BrowserTab) -> Text { tab.texts(css("h1")).join("") }
pub fn problems(tab: BrowserTab) -> List<Text> { tab.texts(css(".problem")) }
pub fn jump_to(tab: BrowserTab, step: Str) { tab.click(css("nav strong", text: step)) }

// Opens the page, and answers the first two steps.
pub fn start(fruit: Str, weight: Str, preserve: Str) -> BrowserTab {
  tab = open_tab("/")
  tab.click(fruit)
  tab.click("Next")
  tab.type("Weight of fruit", weight)
  tab.click(preserve)
  tab.click("Next")
  tab
}

// Goes as far as the sugar, with 4 kg of plums that come to 3,760 g once they're stoned.
pub fn start_plum_jam() -> BrowserTab {
  tab = start("Plums", "4", "Jam")
  tab.click("Before stoning")
  tab.click("Next")
  tab
}
