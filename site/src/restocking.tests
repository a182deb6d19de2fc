// Changes to her cupboard once a boil is done.
import test_tabs { BrowserTab, css }
import ./visit {
  cupboard, finish, freezer_note, heading, jump_to, retype_sugar, start, tally, weights,
}

with test_tabs

const full_boil: List<Text> = ["1.273 kg", "1.02 kg", "130 ml"]
const four_boils = full_boil + full_boil + full_boil + ["1.181 kg", "940 g", "120 ml"]

fn plums(kilos: Str, sugar: Str, jars: Int = 20) -> BrowserTab {
  tab = start("Plums", kilos, "Jam")
  for label in ["After stoning", "Next"] { tab.click(label) }
  finish(tab, sugar, [(jars, 370)], "6")
  tab
}

fn tick_and_correct(tab: BrowserTab, jars: Str) {
  tab.click("Boil 1 done")
  tab.type("370 ml jars that boil 1 took", jars)
  tab.click("Correct the jars")
}

test "getting a jar back, or finding two more, sends nothing to the freezer" {
  set_time_limit(120s)
  tab = plums("5", "4")
  tick_and_correct(tab, "3")
  expect cupboard(tab) == ["2.98 kg", "17"] and weights(tab) == four_boils
  expect tally(tab)[1] == "0 g" and freezer_note(tab).is_empty()
  for number in 2..=3 { tab.click("Boil {number} done") }
  jump_to(tab, "Jars")
  tab.type("190 ml jars", "2")
  jump_to(tab, "Plan")
  tab.reload()
  expect weights(tab) == four_boils and tally(tab)[1] == "0 g"
}

test "nor does more sugar" {
  set_time_limit(120s)
  tab = start("Plums", "3.4", "Jam")
  for label in ["After stoning", "Next"] { tab.click(label) }
  tab.type("Weight of sugar", "5")
  tab.click("Next")
  tab.type("Another size, in ml", "1000")
  tab.click("Add size")
  tab.type("1000 ml jars", "4")
  tab.click("Next")
  tab.type("It holds, to the brim", "3")
  tab.click("Make my plan")
  for number in 1..=2 { tab.click("Boil {number} done") }
  retype_sugar(tab, "6 kg")
  for number in 3..=5 {
    expect tab.texts(css(".share")) == List.filled(5, "from 680 g of your heap")
    expect tally(tab)[1] == "0 g"
    tab.click("Boil {number} done")
  }
}

test "a jar back leaves what she's to freeze as it was, and more sugar boils it" {
  set_time_limit(120s)
  tab = plums("6", "4")
  tick_and_correct(tab, "3")
  expect freezer_note(tab)
    == ["Freeze 1 kg of plums", "The sugar runs short. Boiling it all would take 802 g more sugar."]
  retype_sugar(tab, "5 kg")
  expect heading(tab) == "Plum jam, in 5 boils" and tally(tab)[1] == "0 g"
}

test "with too few jars for her plan, the rest is planned afresh" {
  set_time_limit(120s)
  tab = plums("5", "5", jars: 16)
  tick_and_correct(tab, "5")
  expect cupboard(tab)[1] == "11" and freezer_note(tab)[0] == "Freeze 225 g of plums"
}

// Her plan's other boils show 2.98 kg of sugar.
test "so it is with a gram less sugar than its boils show" {
  set_time_limit(120s)
  tab = plums("5", "5")
  tab.click("Boil 1 done")
  retype_sugar(tab, "2.98")
  expect weights(tab) == four_boils and tally(tab)[1] == "0 g"
  retype_sugar(tab, "2.979")
  expect freezer_note(tab)[0] == "Freeze 4 g of plums"
}
