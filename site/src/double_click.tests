import test_tabs { BrowserTab, css }
import ./visit { heading, jump_to, start, weights }

with test_tabs

// Answers the sugar, jars and pan steps, and stops short of "Make my plan".
fn stock_up(tab: BrowserTab, jars: Str, liters: Str) {
  tab.type("Weight of sugar", "5")
  tab.click("Next")
  tab.type("370 ml jars", jars)
  tab.click("Next")
  tab.type("It holds, to the brim", liters)
}

test "a double click on Make my plan leaves her fill line where she set it" {
  set_time_limit(120s)
  (width, height) = each((1440, 800), (1920, 950))
  tab = start("Plums", "5", "Jam")
  tab.resize(width, height)
  for label in ["After stoning", "Next"] { tab.click(label) }
  stock_up(tab, "20", "6")
  tab.type("Fill the pan up to", "25")
  tab.double_click("Make my plan")
  for _ in 0..2 {
    expect tab.value("Fill the pan up to") == "25" and heading(tab) == "Plum jam, in 6 boils"
    expect tab.texts(css(".pan figcaption")) == List.filled(6, "1.48 L of 6 L")
    tab.reload()
  }
}

test "nor does it change how far a marmalade boils down" {
  set_time_limit(120s)
  tab = start("Seville oranges", "2", "Marmalade")
  tab.resize(1440, 800)
  for label in ["Half of it", "Next"] { tab.click(label) }
  stock_up(tab, "12", "9")
  button = tab.bounding_box("Make my plan")
  tab.point_at("Make my plan", button.width / 2.0, button.height / 2.0 + 8.0)
  tab.double_click("Make my plan")
  expect tab.value("Boils down by") == "25" and weights(tab)[0] == "745 g"
}
