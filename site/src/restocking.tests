// Changes to her cupboard once a boil is done.
import test_tabs
import ./visit {
  correct, cupboard, four_boils, freezer_note, from_heap, full_boil, heading, jars_filled, jump_to,
  method_steps, remarks, retype_jars, retype_sugar, shares, stoned_plums, tally, weights,
}

with test_tabs

test "getting a jar back, or finding two more, sends nothing to the freezer" {
  set_time_limit(120s)
  tab = stoned_plums("5", "4")
  tab.click("Boil 1 done")
  correct(tab, 1, [("3", 370)])
  expect cupboard(tab) == ["2.98 kg", "17"] and weights(tab) == four_boils
  expect tally(tab)[1] == "0 g" and freezer_note(tab).is_empty()
  for number in 2..=3 { tab.click("Boil {number} done") }
  retype_jars(tab, 2, 190)
  tab.reload()
  expect weights(tab) == four_boils and tally(tab)[1] == "0 g"
}

test "buying more sugar partway through a plan sends nothing to the freezer" {
  set_time_limit(120s)
  tab = stoned_plums("3.4", "5", jars: (4, 1000), liters: "3")
  for number in 1..=2 { tab.click("Boil {number} done") }
  retype_sugar(tab, "6 kg")
  for number in 3..=5 {
    expect shares(tab) == List.filled(5, "from 680 g of your heap")
    expect tally(tab)[1] == "0 g"
    tab.click("Boil {number} done")
  }
}

test "a jar back leaves what she's to freeze as it was, and more sugar boils it" {
  set_time_limit(120s)
  tab = stoned_plums("6", "4")
  tab.click("Boil 1 done")
  correct(tab, 1, [("3", 370)])
  expect freezer_note(tab)
    == ["Freeze 1 kg of plums", "The sugar runs short. Boiling it all would take 802 g more sugar."]
  retype_sugar(tab, "5 kg")
  expect heading(tab) == "Plum jam, in 5 boils" and tally(tab)[1] == "0 g"
}

test "with too few jars for her plan, the rest is planned afresh" {
  set_time_limit(120s)
  tab = stoned_plums("5", "5", jars: (16, 370))
  tab.click("Boil 1 done")
  correct(tab, 1, [("5", 370)])
  expect cupboard(tab)[1] == "11" and freezer_note(tab)[0] == "Freeze 225 g of plums"
}

// Her plan's other boils show 2.98 kg of sugar.
test "with a gram less sugar than her cards show, the rest is planned afresh" {
  set_time_limit(120s)
  tab = stoned_plums("5", "5")
  tab.click("Boil 1 done")
  retype_sugar(tab, "2.98")
  expect weights(tab) == four_boils and tally(tab)[1] == "0 g"
  retype_sugar(tab, "2.979")
  expect freezer_note(tab)[0] == "Freeze 4 g of plums"
}

test "sugar that she buys after boil 1 goes to the rest, after a reload too" {
  set_time_limit(120s)
  tab = stoned_plums("6", "4")
  tab.click("Boil 1 done")
  retype_sugar(tab, "4 kg")
  tab.reload()
  expect tab.is_checked("Boil 1 done") and weights(tab)[..3] == full_boil
  expect shares(tab) == ["1.273 kg", "1.273 kg", "1.273 kg", "955 g", "1.226 kg"].map(from_heap)
  expect heading(tab) == "Plum jam, in 5 boils" and tally(tab) == ["6 kg", "0 g", "6 kg"]
  expect method_steps(tab)[0] == "Weigh out 4.727 kg of plums."
}

test "another fruit's tick leaves her on her plan, while she has what its cards show" {
  set_time_limit(120s)
  tab = stoned_plums("5", "4.9")
  tab.click("Boil 1 done")
  jump_to(tab, "Fruit")
  for label in ["Raspberries", "Next"] { tab.click(label) }
  tab.type("Weight of fruit", "1")
  for label in ["Jam", "Next", "After picking over"] { tab.click(label) }
  jump_to(tab, "Plan")
  expect weights(tab) == ["1 kg", "900 g"]
  tab.click("Boil 1 done")
  jump_to(tab, "Fruit")
  tab.click("Plums")
  expect cupboard(tab) == ["2.98 kg", "12"] and weights(tab) == four_boils
  expect tally(tab)[1] == "0 g"
  expect remarks(tab)[0]
    == "Boiling the rest would take 2.982 kg. Yours will do for the boils that are planned."
  for number in 2..=4 { tab.click("Boil {number} done") }
  expect cupboard(tab) == ["0 g", "0"]
}

test "jars that she finds go unused, until there are enough for a fresh plan to freeze nothing" {
  set_time_limit(120s)
  tab = stoned_plums("3.4", "5", jars: (4, 1000), liters: "3")
  for number in 1..=2 { tab.click("Boil {number} done") }
  retype_jars(tab, 1, 110)
  expect jars_filled(tab)
    == ["jar", "jar", "jar", "jar", "dish"].map(it => "about 790 ml in a {it} for the fridge")
  expect tally(tab)[1] == "0 g"
  expect remarks(tab)[1]
    .ends_with("Your jars hold 2.11 L, which will do for the boils that are planned.")
  retype_jars(tab, 4, 110)
  expect jars_filled(tab)[2] == "4 × 110 ml + about 350 ml in a jar for the fridge"
  expect tally(tab)[1] == "0 g"
}

test "a slider has the rest planned afresh, and sliding it back returns her to her plan" {
  set_time_limit(120s)
  tab = stoned_plums("5", "4")
  tab.click("Boil 1 done")
  correct(tab, 1, [("3", 370)])
  tab.type("Fill the pan up to", "41")
  expect weights(tab)[9] == "1.179 kg"
  expect freezer_note(tab)
    == ["Freeze 2 g of plums", "The sugar runs short. Boiling it all would take 2 g more sugar."]
  tab.type("Fill the pan up to", "40")
  expect weights(tab) == four_boils and tally(tab)[1] == "0 g"
}
