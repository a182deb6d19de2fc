import test_tabs { BrowserTab, css }
import ../visit {
  finish, guessed_jelly, jump_to, levels, method_steps, plum_plan, start, tally, to_sugar, weights,
}

with test_tabs

test "she's only told to stone the fruit that's used, and only if she hasn't already" {
  tab = plum_plan()
  expect method_steps(tab)[0] == "Stone 3.324 kg of plums, which should leave about 3.125 kg."
  jump_to(tab, "Prep")
  tab.click("After stoning")
  jump_to(tab, "Plan")
  expect method_steps(tab)[0] == "Weigh out 3.125 kg of plums."
}

test "a marmalade's method follows her peel and its cut" {
  tab = start("Lemons", "1", "Marmalade")
  tab.click("Half of it")
  tab.click("Thick cut")
  tab.click("Next")
  finish(tab, "3", [(12, 250)], "9")
  expect method_steps(tab)[1]
    == "Shred half of the peel thickly. Juice, flesh and any peel should come to about 775 g."
}

// The guess is 3 L of juice, and this sugar is enough for 1.8 L.
test "a guessed jelly says so, and its fruit is simmered in lots that fit the pan" {
  tab = guessed_jelly("Plums", "4", "1.35", "4")
  expect tab.is_visible("The 1.8 L of juice is a guess")
  expect tally(tab) == ["2.4 kg", "1.6 kg", "4 kg"]
  expect method_steps(tab)[0].starts_with(
    "Simmer 2.4 kg of plums until soft, in 2 lots of up to 1.2 kg, each with 480 ml of water."
  )
}

// The first thing that she does in each boil, before the sugar goes in.
fn before_the_sugar(tab: BrowserTab) -> Text {
  steps = method_steps(tab)
  expect steps[steps.size - 3].starts_with("Add the sugar")
  steps[steps.size - 4]
}

test "a jam's method has half of its water simmer away, on paper too, unless it has none" {
  set_time_limit(120s)
  tab = to_sugar("Blackcurrants", "2", "Jam", "After destalking")
  finish(tab, "5", [(20, 370)], "5")
  tab.type("Fill the pan up to", "45")
  expect weights(tab)[3..] == ["1.052 kg", "1.32 kg", "630 ml"]
  expect levels(tab)[1] == "2.192 L of 5 L"
  for is_printing in [true, false] {
    tab.set_printing(is_printing)
    expect before_the_sugar(tab)
      == "Simmer everything but the sugar with the lid off, until the fruit is soft and half the water has gone."
  }

  tab.type("Water per kilo", "0")
  expect before_the_sugar(tab) == "Simmer everything but the sugar until the fruit is soft."
}

test "a marmalade's method has half of its water simmer away, unless it has none" {
  set_time_limit(120s)
  tab = to_sugar("Lemons", "1", "Marmalade", "Half of it")
  finish(tab, "3", [(12, 250)], "9")
  expect before_the_sugar(tab)
    == "Simmer everything but the sugar with the lid off, until it's tender and half the water has gone. Lift out the bag."
  tab.type("Water per kilo", "0")
  expect before_the_sugar(tab)
    == "Simmer everything but the sugar until it's tender. Lift out the bag."
}
