// Changes to her cupboard once a boil is done.
import test_tabs
import ./visit {
  correct, cupboard, four_boils, freezer_note, from_heap, full_boil, heading, method_steps,
  retype_jars, retype_sugar, shares, stoned_plums, tally, weights,
}

with test_tabs

test "getting a jar back, or finding two more, sends nothing to the freezer" {
  set_time_limit(120s)
  tab = stoned_plums("5", "4")
  tab.click("Boil 1 done")
  correct(tab, 1, [("3", 370)])
  expect cupboard(tab) == ["2.98 kg", "17"] and weights(tab) == four_boils
  expect tally(tab)[1] == "0 g" and freezer_note(tab).is_empty()
  for number in 2..=3 { tab.click("Boil {number} done") }
  retype_jars(tab, 2, 190)
  tab.reload()
  expect weights(tab) == four_boils and tally(tab)[1] == "0 g"
}

test "buying more sugar partway through a plan sends nothing to the freezer" {
  set_time_limit(120s)
  tab = stoned_plums("3.4", "5", jars: (4, 1000), liters: "3")
  for number in 1..=2 { tab.click("Boil {number} done") }
  retype_sugar(tab, "6 kg")
  for number in 3..=5 {
    expect shares(tab) == List.filled(5, "from 680 g of your heap")
    expect tally(tab)[1] == "0 g"
    tab.click("Boil {number} done")
  }
}

test "a jar back leaves what she's to freeze as it was, and more sugar boils it" {
  set_time_limit(120s)
  tab = stoned_plums("6", "4")
  tab.click("Boil 1 done")
  correct(tab, 1, [("3", 370)])
  expect freezer_note(tab)
    == ["Freeze 1 kg of plums", "The sugar runs short. Boiling it all would take 802 g more sugar."]
  retype_sugar(tab, "5 kg")
  expect heading(tab) == "Plum jam, in 5 boils" and tally(tab)[1] == "0 g"
}

test "with too few jars for her plan, the rest is planned afresh" {
  set_time_limit(120s)
  tab = stoned_plums("5", "5", jars: (16, 370))
  tab.click("Boil 1 done")
  correct(tab, 1, [("5", 370)])
  expect cupboard(tab)[1] == "11" and freezer_note(tab)[0] == "Freeze 225 g of plums"
}

// Her plan's other boils show 2.98 kg of sugar.
test "with a gram less sugar than her cards show, the rest is planned afresh" {
  set_time_limit(120s)
  tab = stoned_plums("5", "5")
  tab.click("Boil 1 done")
  retype_sugar(tab, "2.98")
  expect weights(tab) == four_boils and tally(tab)[1] == "0 g"
  retype_sugar(tab, "2.979")
  expect freezer_note(tab)[0] == "Freeze 4 g of plums"
}

test "sugar that she buys after boil 1 goes to the rest, after a reload too" {
  set_time_limit(120s)
  tab = stoned_plums("6", "4")
  tab.click("Boil 1 done")
  retype_sugar(tab, "4 kg")
  tab.reload()
  expect tab.is_checked("Boil 1 done") and weights(tab)[..3] == full_boil
  expect shares(tab) == ["1.273 kg", "1.273 kg", "1.273 kg", "955 g", "1.226 kg"].map(from_heap)
  expect heading(tab) == "Plum jam, in 5 boils" and tally(tab) == ["6 kg", "0 g", "6 kg"]
  expect method_steps(tab)[0] == "Weigh out 4.727 kg of plums."
}
