import test_tabs { BrowserTab, css }
import ../visit {
  finish, freezer_note, guessed_jelly, jump_to, levels, measure_juice, method_steps, retype_sugar,
  start, start_plum_jam, tally, to_sugar, weights,
}

with test_tabs

test "she's only told to stone the fruit that's used, and only if she hasn't already" {
  tab = start_plum_jam()
  finish(tab, "2.5", [(12, 370)], "6")
  expect method_steps(tab)[0] == "Stone 3.324 kg of plums, which should leave about 3.125 kg."
  jump_to(tab, "Prep")
  tab.click("After stoning")
  jump_to(tab, "Plan")
  expect method_steps(tab)[0] == "Weigh out 3.125 kg of plums."
}

test "a marmalade's method follows her peel and its cut" {
  tab = start("Lemons", "1", "Marmalade")
  tab.click("Half of it")
  tab.click("Thick cut")
  tab.click("Next")
  finish(tab, "3", [(12, 250)], "9")
  expect method_steps(tab)[1]
    == "Shred half of the peel thickly. Juice, flesh and any peel should come to about 775 g."
}

// The guess is 3 L of juice, and this sugar is enough for 1.8 L.
test "a guessed jelly says so, and its fruit is simmered in lots that fit the pan" {
  tab = guessed_jelly("Plums", "4", "1.35", "4")
  expect tab.is_visible("The 1.8 L of juice is a guess")
  expect tally(tab) == ["2.4 kg", "1.6 kg", "4 kg"]
  expect method_steps(tab)[0].starts_with(
    "Simmer 2.4 kg of plums until soft, in 2 lots of up to 1.2 kg, each with 480 ml of water."
  )
}

test "fruit that she froze on the strength of the guess is still set aside once she measures" {
  tab = guessed_jelly("Plums", "4", "1.35", "4")
  tab.click("My juice has dripped")
  tab.click("I simmered 2.4 kg")
  expect tab.value("Fruit that it came from") == "2.4 kg"
  tab.type("Juice in the jug", "2000")
  jump_to(tab, "Plan")
  expect not tab.is_visible("My juice has dripped")
  expect tally(tab) == ["2.16 kg", "1.84 kg", "4 kg"]
  expect freezer_note(tab) == [
    "Freeze 1.6 kg of plums and 200 ml of juice (from 240 g of fruit)",
    "The sugar runs short. Boiling all the juice would take 150 g more sugar.",
  ]
  expect method_steps(tab)[0] == "Measure out 1.8 L of juice."
}

test "a jelly that gave less juice than was guessed is boiled to the last drop" {
  tab = guessed_jelly("Plums", "4", "1.35", "4")
  measure_juice(tab, "1000", "2.4 kg")
  expect weights(tab) == ["1 L", "750 g"]
  expect freezer_note(tab)
    == ["Freeze 1.6 kg of plums", "That's the fruit that didn't go into your juice."]
}

test "if she simmered the whole heap after all, there's only juice to freeze" {
  tab = guessed_jelly("Plums", "4", "1.35", "4")
  measure_juice(tab, "2700", "all 4 kg")
  expect tally(tab) == ["2.666 kg", "1.334 kg", "4 kg"]
  expect freezer_note(tab)[0] == "Freeze 900 ml of juice (from 1.334 kg of fruit)"
}

// From the juice step, goes back to a guess with this much sugar, and then on to measure again.
fn guess_again(tab: BrowserTab, sugar: Str) {
  tab.click("Not yet")
  tab.click("Next")
  tab.type("Weight of sugar", sugar)
  jump_to(tab, "Plan")
  tab.reload()
  tab.click("My juice has dripped")
}

test "a weight that one guess offered doesn't outlive it" {
  set_time_limit(120s)
  tab = guessed_jelly("Plums", "4", "1.35", "4")
  tab.click("My juice has dripped")
  tab.type("Juice in the jug", each("", "2000"))
  guess_again(tab, "5")
  expect tab.value("Fruit that it came from") == "" and not tab.is_visible(css(".offer"))
  tab.type("Juice in the jug", "3000")
  tab.click("I simmered all 4 kg")
  jump_to(tab, "Plan")
  expect tally(tab) == ["4 kg", "0 g", "4 kg"] and freezer_note(tab).is_empty()
}

test "the weight that's offered is the latest guess's, and says where it came from" {
  set_time_limit(120s)
  tab = guessed_jelly("Plums", "4", "1.35", "4")
  tab.click("My juice has dripped")
  guess_again(tab, "1.8")
  expect tab.texts(css(".offer > *")) == [
    "Going by a guess, the plan would simmer 3.2 kg and freeze the rest. Did you do that?",
    "I simmered 3.2 kg",
  ]
}

test "a weight that she typed or cleared herself outlasts a new guess" {
  set_time_limit(120s)
  typed = each("2.4 kg", "3", "")
  tab = guessed_jelly("Plums", "4", "1.35", "4")
  tab.click("My juice has dripped")
  tab.type("Fruit that it came from", typed)
  guess_again(tab, "1.8")
  expect tab.value("Fruit that it came from") == typed
  expect tab.is_visible("I simmered all 4 kg")
}

test "sugar that's bought after the juice has dripped doesn't thaw the fruit that she froze" {
  set_time_limit(120s)
  tab = guessed_jelly("Plums", "4", "1.35", "4")
  measure_juice(tab, "2000", "2.4 kg")
  retype_sugar(tab, "5")
  expect tally(tab) == ["2.4 kg", "1.6 kg", "4 kg"]
  jump_to(tab, "Juice")
  guess_again(tab, "5")
  jump_to(tab, "Plan")
  expect tally(tab) == ["2.4 kg", "1.6 kg", "4 kg"]
}

// The first thing that she does in each boil, before the sugar goes in.
fn before_the_sugar(tab: BrowserTab) -> Text {
  steps = method_steps(tab)
  expect steps[steps.size - 3].starts_with("Add the sugar")
  steps[steps.size - 4]
}

test "a jam's method has half of its water simmer away, on paper too, unless it has none" {
  set_time_limit(120s)
  tab = to_sugar("Blackcurrants", "2", "Jam", "After destalking")
  finish(tab, "5", [(20, 370)], "5")
  tab.type("Fill the pan up to", "45")
  expect weights(tab)[3..] == ["1.052 kg", "1.32 kg", "630 ml"]
  expect levels(tab)[1] == "2.192 L of 5 L"
  for is_printing in [true, false] {
    tab.set_printing(is_printing)
    expect before_the_sugar(tab)
      == "Simmer everything but the sugar with the lid off, until the fruit is soft and half the water has gone."
  }

  tab.type("Water per kilo", "0")
  expect before_the_sugar(tab) == "Simmer everything but the sugar until the fruit is soft."
}

test "so does a marmalade's" {
  set_time_limit(120s)
  tab = to_sugar("Lemons", "1", "Marmalade", "Half of it")
  finish(tab, "3", [(12, 250)], "9")
  expect before_the_sugar(tab)
    == "Simmer everything but the sugar with the lid off, until it's tender and half the water has gone. Lift out the bag."
  tab.type("Water per kilo", "0")
  expect before_the_sugar(tab)
    == "Simmer everything but the sugar until it's tender. Lift out the bag."
}
