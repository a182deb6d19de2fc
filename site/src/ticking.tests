import test_tabs { BrowserTab, css, open_tab }
import ./visit {
  cupboard, finish, four_boils, freezer_note, from_heap, full_boil, guessed_jelly, heading, how_far,
  jars_filled, jump_to, levels, measure_juice, method_steps, plum_plan, pressable, retype_sugar,
  shares, start_plum_jam, stock_up, stoned_plums, tally, to_sugar, weights,
}

with test_tabs

fn states(tab: BrowserTab) -> List<Text> { tab.texts(css(".state")) }

test "each tick takes from the cupboard and changes no boil, until she has finished" {
  set_time_limit(120s)
  tab = stoned_plums("6", "4")
  expect pressable(tab) == [1] and tab.count(css(".how-far")) == 0
  tab.click("Boil 1 done")
  expect cupboard(tab) == ["2.98 kg", "16"] and pressable(tab) == [1, 2]
  expect states(tab) == ["Boiled", "Up next", "Waiting", "Waiting"]
  expect how_far(tab) == ["1 of 4 boils done"]
  expect tab.texts(css("hgroup p")) == [
    "About 5.81 L in all, which is 15 full jars. What's still to do takes 2.98 kg of your 2.98 kg of sugar.",
  ]
  expect method_steps(tab)[0] == "Weigh out 3.727 kg of plums."
  for number in 1..=4 {
    if number > 1 { tab.click("Boil {number} done") }
    expect heading(tab) == "Plum jam, in 4 boils" and weights(tab) == four_boils
    expect tally(tab) == ["5 kg", "1 kg", "6 kg"] and freezer_note(tab)[0] == "Freeze 1 kg of plums"
    expect jars_filled(tab) == [
      "4 × 370 ml",
      "4 × 370 ml",
      "4 × 370 ml",
      "3 × 370 ml + about 260 ml in a jar for the fridge",
    ]
  }

  expect cupboard(tab) == ["0 g", "4"] and pressable(tab) == [4] and tab.count(css(".method")) == 0
  expect how_far(tab) == ["You've finished, with 4 of 4 boils done"]
  expect tab.texts(css("hgroup p")) == ["About 5.81 L in all, which is 15 full jars."]
  expect freezer_note(tab)[1] == "The sugar runs short. Boiling it all would take 800 g more sugar."
  tab.click("Boil 4 done")
  expect cupboard(tab) == ["940 g", "8"] and weights(tab) == four_boils and pressable(tab) == [3, 4]
}

test "a done boil keeps its pan and its sugar, and the rest gets the new ones" {
  set_time_limit(120s)
  tab = stoned_plums("6", "4")
  tab.click("Boil 1 done")
  jump_to(tab, "Pan")
  tab.type("It holds, to the brim", "15")
  jump_to(tab, "Plan")
  tab.type("Sugar per kilo", "1000")
  expect weights(tab) == full_boil + ["2.98 kg", "2.98 kg", "300 ml"]
  expect levels(tab) == ["1.976 L of 6 L", "4.993 L of 15 L"]
  expect tally(tab) == ["4.253 kg", "1.747 kg", "6 kg"]
}

test "her raspberries have what the plums left, and the plums' boils are waiting" {
  set_time_limit(120s)
  tab = stoned_plums("6", "4")
  tab.click("Boil 1 done")
  jump_to(tab, "Fruit")
  for label in ["Raspberries", "Next"] { tab.click(label) }
  tab.type("Weight of fruit", "4")
  for label in ["Jam", "Next", "After picking over"] { tab.click(label) }
  expect cupboard(tab) == ["2.98 kg", "16"] and tally(tab) == ["3.311 kg", "689 g", "4 kg"]
  expect not tab.is_checked("Boil 1 done")
  jump_to(tab, "Fruit")
  tab.click("Plums")
  jump_to(tab, "Plan")
  expect tab.is_checked("Boil 1 done") and weights(tab) == four_boils
}

test "a jelly is ticked once its juice is measured, and the rest comes from what's in the jug" {
  set_time_limit(120s)
  hint = "Measure your juice first, and then you can tick this boil."
  tab = guessed_jelly("Plums", "4", "3", "6")
  expect pressable(tab).is_empty() and tab.texts(css(".hint")) == [hint, hint]
  measure_juice(tab, "3000", "all 4 kg")
  expect weights(tab)[..2] == ["1.46 L", "1.1 kg"] and shares(tab)[0] == from_heap("1.946 kg")
  expect jars_filled(tab)[0] == "6 × 250 ml" and not tab.is_visible(hint)
  tab.click("Boil 1 done")
  expect cupboard(tab, size: 250) == ["1.9 kg", "14"]
  retype_sugar(tab, "600 g")
  expect weights(tab) == ["1.46 L", "1.1 kg", "800 ml", "600 g"]
  expect tally(tab) == ["3.013 kg", "987 g", "4 kg"]
  expect freezer_note(tab)[0] == "Freeze 740 ml of juice (from 987 g of fruit)"
  expect method_steps(tab)[0] == "Measure out 800 ml of juice."
}

// Putting back what was saved, unheard, shows the second tab as it was before the first one's tick.
test "a boil that's ticked in two tabs is taken from the cupboard once" {
  set_time_limit(120s)
  first = plum_plan()
  expect weights(first)[..2] == ["955 g", "760 g"] and shares(first)[0] == from_heap("1.015 kg")
  unticked = first.stored(:local, "answers")
  first.click("Boil 1 done")
  ticked = first.stored(:local, "answers")
  first.store(:local, "answers", unticked, is_heard: false)
  second = open_tab("/?step=plan")
  second.store(:local, "answers", ticked, is_heard: false)
  expect not second.is_checked("Boil 1 done")
  second.click("Boil 1 done")
  for tab in [first, second] {
    expect states(tab) == ["Boiled", "Up next", "Waiting"] and tab.is_checked("Boil 1 done")
    expect cupboard(tab) == ["1.74 kg", "9"] and freezer_note(tab)[0] == "Freeze 676 g of plums"
  }

  // The other 2,985 g come to 2,806 g once they're stoned, and four jars take 1,273 g of that.
  retype_sugar(second, "2.736 kg")
  expect shares(first) == ["1.015 kg", "1.354 kg", "1.631 kg"].map(from_heap)
  expect tally(first) == ["4 kg", "0 g", "4 kg"]
}

test "a tab that's behind shows the boil that's now planned, and doesn't tick it" {
  set_time_limit(120s)
  tab = stoned_plums("6", "4")
  saved = tab.stored(:local, "answers") else ""
  tab.store(:local, "answers", saved.replace(`"holds":"6"`, `"holds":"30"`), is_heard: false)
  tab.click("Boil 1 done")
  expect weights(tab) == ["5 kg", "4 kg", "500 ml"] and not tab.is_checked("Boil 1 done")
}

test "the next boil is always showing, however many are done" {
  set_time_limit(120s)
  tab = start_plum_jam()
  finish(tab, "5", [(50, 110)], "1")
  for number in 1..=12 { tab.click("Boil {number} done") }
  tab.reload()
  expect pressable(tab) == [12, 13] and tab.count(css(".boil.done")) == 12
}

test "done and waiting boils are told apart on a small phone, and on paper without their controls" {
  set_time_limit(120s)
  tab = stoned_plums("6", "4")
  tab.click("Boil 1 done")
  tab.resize(340, 700)
  for step in ["Heap", "Prep", "Plan"] {
    jump_to(tab, step)
    expect not tab.overflows_horizontally(css("html"))
  }

  for is_printing in [false, true] {
    tab.set_printing(is_printing)
    expect states(tab) == ["Boiled", "Up next", "Waiting", "Waiting"]
    expect tab.is_visible("1 of 4 boils done")
    for control in ["Start a new heap", "Correct the jars"] {
      expect tab.is_visible(control) != is_printing
    }
  }
}

test "a tick outlasts a reload, and stays whatever she slides" {
  tab = plum_plan()
  tab.click("Boil 1 done")
  tab.reload()
  expect tab.is_checked("Boil 1 done") and not tab.is_checked("Boil 2 done")
  tab.type("Sugar per kilo", "1000")
  expect tab.is_checked("Boil 1 done")
  tab.click("Back to the usual recipe")
  expect tab.is_checked("Boil 1 done")
  tab.click("Boil 1 done")
  expect not tab.is_checked("Boil 1 done")
}

test "answers in pounds and inches give a metric plan, and a tick leaves her sugar in grams" {
  set_time_limit(120s)
  tab = to_sugar("Damsons", "6 lb 4 oz", "Jam", "Before stoning")
  stock_up(tab, "4 lb", [(10, 370)], "")
  tab.click("I'll measure it")
  tab.type("Width inside", "10 in")
  tab.type("Depth inside", "5 in")
  tab.click("Make my plan")
  expect tab.texts(css("nav small")).last() == "6.4 L"
  expect tally(tab) == ["2.133 kg", "702 g", "2.835 kg"]
  expect weights(tab) == ["858 g", "860 g", "170 ml", "956 g", "950 g", "190 ml"]
  tab.click("Boil 1 done")
  expect cupboard(tab) == ["954 g", "7"]
  tab.click("Boil 1 done")
  expect cupboard(tab) == ["1.814 kg", "10"]
}
