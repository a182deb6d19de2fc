// Changes to her cupboard once a boil is done.
import test_tabs { BrowserTab, css }
import ./visit {
  correct, cupboard, finish, four_boils, freezer_note, heading, how_far, remarks, retype_jars,
  retype_sugar, shares, start_measured_jelly, stoned_plums, tally, to_sugar, weights,
}

with test_tabs

test "getting a jar back, or finding two more, sends nothing to the freezer" {
  set_time_limit(120s)
  tab = stoned_plums("5", "4")
  tab.click("Boil 1 done")
  correct(tab, 1, [("3", 370)])
  expect cupboard(tab) == ["2.98 kg", "17"] and weights(tab) == four_boils
  expect tally(tab)[1] == "0 g" and freezer_note(tab).is_empty()
  for number in 2..=3 { tab.click("Boil {number} done") }
  retype_jars(tab, 2, 190)
  tab.reload()
  expect weights(tab) == four_boils and tally(tab)[1] == "0 g"
}

test "nor does more sugar" {
  set_time_limit(120s)
  tab = stoned_plums("3.4", "5", jars: (4, 1000), liters: "3")
  for number in 1..=2 { tab.click("Boil {number} done") }
  retype_sugar(tab, "6 kg")
  for number in 3..=5 {
    expect shares(tab) == List.filled(5, "from 680 g of your heap")
    expect tally(tab)[1] == "0 g"
    tab.click("Boil {number} done")
  }
}

test "a jar back leaves what she's to freeze as it was, and more sugar boils it" {
  set_time_limit(120s)
  tab = stoned_plums("6", "4")
  tab.click("Boil 1 done")
  correct(tab, 1, [("3", 370)])
  expect freezer_note(tab)
    == ["Freeze 1 kg of plums", "The sugar runs short. Boiling it all would take 802 g more sugar."]
  retype_sugar(tab, "5 kg")
  expect heading(tab) == "Plum jam, in 5 boils" and tally(tab)[1] == "0 g"
}

test "with too few jars for her plan, the rest is planned afresh" {
  set_time_limit(120s)
  tab = stoned_plums("5", "5", jars: (16, 370))
  tab.click("Boil 1 done")
  correct(tab, 1, [("5", 370)])
  expect cupboard(tab)[1] == "11" and freezer_note(tab)[0] == "Freeze 225 g of plums"
}

// Her plan's other boils show 2.98 kg of sugar.
test "so it is with a gram less sugar than its boils show" {
  set_time_limit(120s)
  tab = stoned_plums("5", "5")
  tab.click("Boil 1 done")
  retype_sugar(tab, "2.98")
  expect weights(tab) == four_boils and tally(tab)[1] == "0 g"
  retype_sugar(tab, "2.979")
  expect freezer_note(tab)[0] == "Freeze 4 g of plums"
}

test "a finished heap doesn't reopen for less than 100 g, or ask for supplies" {
  set_time_limit(120s)
  (kilos, crumb) = each(("1.003", "3 g"), ("1.099", "99 g"))
  tab = stoned_plums(kilos, "800 g")
  expect freezer_note(tab)[1].starts_with("The sugar runs short.")
  tab.click("Boil 1 done")
  for is_restocked in [false, true] {
    if is_restocked { retype_sugar(tab, "1 kg") }
    expect how_far(tab) == ["You've finished, with 1 of 1 boil done"]
    expect freezer_note(tab) == ["Freeze {crumb} of plums", "That's too little to boil."]
    expect remarks(tab).is_empty()
  }
}

test "it does reopen for 100 g" {
  set_time_limit(120s)
  tab = stoned_plums("1.1", "800 g")
  tab.click("Boil 1 done")
  expect freezer_note(tab)[1] == "The sugar runs short. Boiling it all would take 80 g more sugar."
  expect remarks(tab).size == 2
  retype_sugar(tab, "1 kg")
  expect weights(tab)[3..] == ["100 g", "80 g", "10 ml"] and freezer_note(tab).is_empty()
}

test "nor does it for less than 100 ml of juice, whatever fruit she didn't simmer" {
  set_time_limit(120s)
  tab = start_measured_jelly("1099", simmered: "2.198")
  finish(tab, "750 g", [(20, 250)], "6")
  tab.click("Boil 1 done")
  retype_sugar(tab, "1 kg")
  expect weights(tab) == ["1 L", "750 g"] and remarks(tab).is_empty()
  expect freezer_note(tab) == [
    "Freeze 1.802 kg of plums and 99 ml of juice (from 198 g of fruit)",
    "That juice is too little to boil.",
  ]
}

// Her pan takes 66 g of lemons at a time, and her sugar is enough for 180 g of the 190 g.
test "a small boil on her plan is kept, until a slider has the rest planned afresh" {
  set_time_limit(120s)
  tab = to_sugar("Lemons", "200 g", "Marmalade", "All of it")
  finish(tab, "360 g", [(20, 110)], "1")
  tab.type("Fill the pan up to", "22")
  planned = weights(tab)
  for number in 1..=2 { tab.click("Boil {number} done") }
  for is_restocked in [false, true] {
    if is_restocked { retype_sugar(tab, "1 kg") }
    expect weights(tab) == planned and heading(tab) == "Lemon marmalade, in 3 boils"
    expect freezer_note(tab) == ["Freeze 11 g of lemons", "That's too little to boil."]
    expect remarks(tab).size == 2 and not remarks(tab).join("").contains("freezer")
  }

  tab.type("Fill the pan up to", "40")
  expect how_far(tab) == ["You've finished, with 2 of 2 boils done"]
  expect freezer_note(tab)[1] == "That's too little to boil." and remarks(tab).is_empty()
}
