import test_tabs { BrowserTab, css }
import ./visit {
  cupboard, finish, four_boils, freezer_note, full_boil, jars_filled, jump_to, levels,
  start_measured_jelly, stoned_plums, tally, to_sugar, weights,
}

with test_tabs

fn says(tab: BrowserTab, words: Str) -> Bool { tab.has_text(css("hgroup p"), words) }

test "the plums are in round figures, and so are their levels and their sugar, on paper too" {
  set_time_limit(120s)
  tab = stoned_plums("5", "5")
  for is_printing in [false, true] {
    tab.set_printing(is_printing)
    expect weights(tab) == four_boils and jars_filled(tab)[..3].all(it => it == "4 × 370 ml")
    expect levels(tab) == ["1.976", "1.976", "1.976", "1.829"].map(it => "{it} L of 6 L")
    expect says(tab, "It takes 4 kg of your 5 kg of sugar.")
  }
}

test "a tick takes the rounded sugar from what she typed, and unticking puts it back" {
  set_time_limit(120s)
  tab = stoned_plums("5", "5.004")
  tab.click("Boil 1 done")
  expect cupboard(tab)[0] == "3.984 kg" and weights(tab) == four_boils
  expect says(tab, "What's still to do takes 2.98 kg of your 3.984 kg of sugar.")
  tab.click("Boil 1 done")
  expect cupboard(tab)[0] == "5.004 kg"
}

// The recipe gives 37.5 ml of lemon juice.
test "lemon juice is rounded from the recipe's whole milliliters" {
  set_time_limit(120s)
  tab = to_sugar("Apricots", "1.25", "Jam", "After stoning")
  finish(tab, "2", [(10, 370)], "6")
  expect weights(tab) == ["1.25 kg", "1 kg", "130 ml", "35 ml"]
    and jars_filled(tab) == ["4 × 370 ml"]
}

test "a marmalade is in round figures" {
  set_time_limit(120s)
  tab = to_sugar("Seville oranges", "2", "Marmalade", "All of it")
  finish(tab, "5", [(20, 370), (4, 190)], "9")
  expect weights(tab)
    == ["970 g", "1.94 kg", "1.94 L", "60 ml", "930 g", "1.86 kg", "1.86 L", "55 ml"]
  expect levels(tab)[0] == "3.213 L of 9 L"
}

test "a jelly's sugar is rounded, and its juice isn't" {
  set_time_limit(120s)
  tab = start_measured_jelly("3000")
  finish(tab, "3", [(20, 250)], "6")
  expect weights(tab) == ["1.46 L", "1.1 kg", "1.54 L", "1.16 kg"]
  expect says(tab, "It takes 2.26 kg of your 3 kg of sugar.")

  // The Sugar step asks for 2.25 kg, which has to be enough.
  jump_to(tab, "Sugar")
  expect tab.has_text(css(".remark"), "would take 2.25 kg.")
  tab.type("Weight of sugar", "2.25")
  jump_to(tab, "Plan")
  for number in 1..=2 {
    expect weights(tab) == ["1.46 L", "1.1 kg", "1.54 L", "1.15 kg"] and tally(tab)[1] == "0 g"
    tab.click("Boil {number} done")
  }

  expect cupboard(tab)[0] == "0 g"
}

test "the fruit in each boil and in the freezer stays to the gram" {
  set_time_limit(120s)
  tab = stoned_plums("6", "5", jars: (12, 370))
  expect weights(tab) == full_boil + full_boil + ["1.274 kg", "1.02 kg", "130 ml"]
  expect freezer_note(tab)[0] == "Freeze 2.18 kg of plums"
}

test "2 ml of lemon juice is still 2 ml" {
  set_time_limit(120s)
  tab = to_sugar("Apricots", "230 g", "Jam", "After stoning")
  finish(tab, "1", [(4, 110)], "2")
  tab.type("Water per kilo", "0")
  tab.type("Lemon juice per kilo", "10")
  expect weights(tab) == ["230 g", "180 g", "2 ml"]
}

// The recipe gives 619 g of sugar and 77 ml of water, and 1.2 L fit below the fill line.
test "sugar goes down where going up would pass the fill line" {
  set_time_limit(120s)
  tab = stoned_plums("774 g", "5", liters: "3")
  expect weights(tab) == ["774 g", "610 g", "80 ml"] and levels(tab) == ["1.196 L of 3 L"]
  tab.type("Fill the pan up to", "41")
  expect weights(tab) == ["774 g", "620 g", "80 ml"] and levels(tab) == ["1.202 L of 3 L"]
}
