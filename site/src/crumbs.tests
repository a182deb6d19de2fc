// What's left after a done boil, when it's under 100 g of prepared fruit or 100 ml of juice.
import test_tabs
import ./visit {
  finish, freezer_note, from_heap, heading, how_far, remarks, retype_sugar, shares,
  start_measured_jelly, stoned_plums, to_sugar, weights,
}

with test_tabs

test "a finished heap doesn't reopen for less than 100 g, or ask for supplies" {
  set_time_limit(120s)
  (kilos, crumb) = each(("1.003", "3 g"), ("1.099", "99 g"))
  tab = stoned_plums(kilos, "800 g")
  expect freezer_note(tab)[1].starts_with("The sugar runs short.")
  tab.click("Boil 1 done")
  for is_restocked in [false, true] {
    if is_restocked { retype_sugar(tab, "1 kg") }
    expect how_far(tab) == ["You've finished, with 1 of 1 boil done"]
    expect freezer_note(tab) == ["Freeze {crumb} of plums", "That's too little to boil."]
    expect remarks(tab).is_empty()
  }
}

test "a finished heap reopens for 100 g, once she has the sugar" {
  set_time_limit(120s)
  tab = stoned_plums("1.1", "800 g")
  tab.click("Boil 1 done")
  expect freezer_note(tab)[1] == "The sugar runs short. Boiling it all would take 80 g more sugar."
  expect remarks(tab).size == 2
  retype_sugar(tab, "1 kg")
  expect weights(tab)[3..] == ["100 g", "80 g", "10 ml"] and freezer_note(tab).is_empty()
}

test "a finished jelly doesn't reopen for less than 100 ml, whatever fruit she didn't simmer" {
  set_time_limit(120s)
  tab = start_measured_jelly("1099", simmered: "2.198")
  finish(tab, "750 g", [(20, 250)], "6")
  tab.click("Boil 1 done")
  retype_sugar(tab, "1 kg")
  expect weights(tab) == ["1 L", "750 g"] and remarks(tab).is_empty()
  expect freezer_note(tab) == [
    "Freeze 1.802 kg of plums and 99 ml of juice (from 198 g of fruit)",
    "That juice is too little to boil.",
  ]
}

// Her pan takes 66 g of lemons at a time, and her sugar is enough for 180 g of the 190 g.
test "a small boil on her plan is kept, until a slider has the rest planned afresh" {
  set_time_limit(120s)
  tab = to_sugar("Lemons", "200 g", "Marmalade", "All of it")
  finish(tab, "360 g", [(20, 110)], "1")
  tab.type("Fill the pan up to", "22")
  planned = weights(tab)
  for number in 1..=2 { tab.click("Boil {number} done") }
  for is_restocked in [false, true] {
    if is_restocked { retype_sugar(tab, "1 kg") }
    expect weights(tab) == planned and heading(tab) == "Lemon marmalade, in 3 boils"
    expect freezer_note(tab) == ["Freeze 11 g of lemons", "That's too little to boil."]
    expect remarks(tab).size == 2 and not remarks(tab).join("").contains("freezer")
  }

  tab.type("Fill the pan up to", "40")
  expect how_far(tab) == ["You've finished, with 2 of 2 boils done"]
  expect freezer_note(tab)[1] == "That's too little to boil." and remarks(tab).is_empty()
}

// The 105 g come to 99 g once they're stoned, or to 100 g with fewer stones.
test "a crumb is measured once it's prepared, by her present slider" {
  set_time_limit(120s)
  tab = to_sugar("Plums", "1.168", "Jam", "Before stoning")
  finish(tab, "800 g", [(20, 370)], "6")
  tab.click("Boil 1 done")
  retype_sugar(tab, "1 kg")
  expect how_far(tab) == ["You've finished, with 1 of 1 boil done"] and remarks(tab).is_empty()
  expect freezer_note(tab) == ["Freeze 105 g of plums", "That's too little to boil."]
  tab.type("Lost as stones", "5")
  expect shares(tab)[1] == from_heap("105 g") and weights(tab)[3..] == ["100 g", "80 g", "10 ml"]
}
