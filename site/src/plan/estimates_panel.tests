import test_tabs { BrowserTab, css, open_tab }
import ../visit {
  freezer_note, guessed_jelly, heading, jump_to, method_steps, plum_plan, tally, weights,
}

with test_tabs

test "the plan follows an estimate, and the usual recipe brings it back" {
  tab = plum_plan()
  expect tab.texts(css(".slider strong")) == ["6%", "800 g", "100 ml", "0 ml", "25%", "40%"]
  expect tab.is_disabled("Back to the usual recipe")
  tab.type("Sugar per kilo", "1000")
  expect tally(tab) == ["2.659 kg", "1.341 kg", "4 kg"]
  tab.click("Back to the usual recipe")
  expect tally(tab) == ["3.324 kg", "676 g", "4 kg"] and tab.value("Sugar per kilo") == "800"
}

test "more headroom takes more boils" {
  tab = plum_plan()
  tab.type("Fill the pan up to", "20")
  expect heading(tab) == "Plum jam, in 5 boils"
}

test "a jam's water slider, moved in a tab that has fallen behind, doesn't water a jelly" {
  tab = plum_plan()
  elsewhere = open_tab("/", browser: "other")
  elsewhere.store(:local, "answers", tab.stored(:local, "answers"))
  jump_to(elsewhere, "Heap")
  for label in ["Jelly", "Next", "Not yet"] { elsewhere.click(label) }
  tab.store(:local, "answers", elsewhere.stored(:local, "answers"), is_heard: false)
  tab.type("Water per kilo", "500")
  expect heading(tab) == "Plum jelly, in 2 boils"
  expect tab.texts(css(".boil:first-of-type dt")) == ["Dripped juice", "Sugar"]
}

// Where the two sliders stand, which has to be what their labels say too.
fn water_and_juice(tab: BrowserTab) -> List<Text> {
  values = [tab.value("Water per kilo"), tab.value("Juice per kilo")]
  expect tab.texts(css(".slider strong"))[..2] == values.map(amount => "{amount} ml")
  values
}

test "a jelly's guess follows its water" {
  set_time_limit(120s)
  tab = guessed_jelly("Lemons", "1", "5", "9")
  tab.type("Water per kilo", "0")
  expect weights(tab) == ["300 ml", "230 g"] and water_and_juice(tab) == ["0", "300"]
  expect method_steps(tab)[0].starts_with("Simmer 1 kg of lemons until soft, with no water.")
  tab.type("Water per kilo", "3000")
  expect weights(tab) == ["1.8 L", "1.35 kg"] and water_and_juice(tab) == ["3000", "1800"]
}

test "a jelly's water changes the fruit that she freezes, and all else that's said of the guess" {
  set_time_limit(120s)
  tab = guessed_jelly("Plums", "4", "2.25", "9")
  expect water_and_juice(tab) == ["400", "750"] and tally(tab) == ["4 kg", "0 g", "4 kg"]
  tab.type("Water per kilo", "1000")
  expect water_and_juice(tab) == ["1000", "1050"] and tally(tab) == ["2.857 kg", "1.143 kg", "4 kg"]
  expect freezer_note(tab) == [
    "Freeze 1.143 kg of plums",
    "The sugar runs short. Boiling it all would take 900 g more sugar.",
  ]
  jump_to(tab, "Juice")
  expect tab.texts(css(".drawing text")) == ["4.2 L?"]
  expect tab.has_text(css(".remark"), "might give 4.2 L.")
  tab.click("Yes, it has")
  expect tab.is_visible("I simmered 2.857 kg")
}

test "the guess is rounded down to 10 ml, and stops at the end of its slider" {
  set_time_limit(120s)
  tab = guessed_jelly("Plums", "4", "2.25", "9")
  for (water, juice) in [("350", "720"), ("450", "770"), ("3000", "2000")] {
    tab.type("Water per kilo", water)
    expect water_and_juice(tab) == [water, juice]
  }
}

test "her own figure for the juice stands, until she goes back to the usual recipe" {
  set_time_limit(120s)
  tab = guessed_jelly("Plums", "4", "2.25", "9")
  tab.type("Juice per kilo", "800")
  tab.type("Water per kilo", "1000")
  tab.reload()
  expect water_and_juice(tab) == ["1000", "800"]
  tab.click("Back to the usual recipe")
  expect water_and_juice(tab) == ["400", "750"]
  tab.type("Water per kilo", "1000")
  expect water_and_juice(tab) == ["1000", "1050"]
}

test "she can go back to the usual recipe even if her own figure is the usual one" {
  set_time_limit(120s)
  tab = guessed_jelly("Plums", "4", "2.25", "9")
  tab.type("Juice per kilo", "800")
  tab.type("Juice per kilo", "750")
  tab.type("Water per kilo", "1000")
  expect water_and_juice(tab) == ["1000", "750"]
  tab.type("Water per kilo", "400")
  expect not tab.is_disabled("Back to the usual recipe")
  tab.click("Back to the usual recipe")
  tab.type("Water per kilo", "1000")
  expect water_and_juice(tab) == ["1000", "1050"]
  tab.type("Water per kilo", "400")
  expect tab.is_disabled("Back to the usual recipe")
}
