// Only she knows how much of her heap went into her measured juice.
import test_tabs { BrowserTab, css }
import ./visit {
  finish, freezer_note, guessed_jelly, heading, how_far, jump_to, measure_juice, method_steps,
  problems, remarks, retype_sugar, start_measured_jelly, tally, weights,
}

with test_tabs

const juice_question = "Has the juice dripped yet?"
const source = "Fruit that it came from"

test "she can't reach the plan until she has said what she simmered" {
  set_time_limit(120s)
  (button, used, set_aside) =
    each(("I simmered 2 kg", "2 kg", "2 kg"), ("I simmered all 4 kg", "4 kg", "0 g"))
  tab = guessed_jelly("Quinces", "4", "1.5", "6")
  expect freezer_note(tab)[0] == "Freeze 2 kg of quinces"
  tab.click("My juice has dripped")
  tab.type("Juice in the jug", "2000")
  tab.click("Next")
  expect heading(tab) == juice_question and tab.is_focused(source)
  expect problems(tab) == ["Pop a number in here first."]
  expect tab.texts(css("nav button[disabled] strong")) == ["Sugar", "Jars", "Pan", "Plan"]
  tab.visit("/?step=plan")
  expect heading(tab) == juice_question
  tab.click(button)
  expect tab.value(source) == used
  jump_to(tab, "Plan")
  expect tally(tab) == [used, set_aside, "4 kg"]
}

// The guess is 3 L of juice. This sugar is enough for 1.8 L, so she's told to simmer 2.4 kg.
fn guess_with_some_frozen() -> BrowserTab { guessed_jelly("Plums", "4", "1.35", "4") }

test "fruit that she froze on the strength of the guess is still set aside once she measures" {
  tab = guess_with_some_frozen()
  tab.click("My juice has dripped")
  tab.click("I simmered 2.4 kg")
  expect tab.value(source) == "2.4 kg"
  tab.type("Juice in the jug", "2000")
  jump_to(tab, "Plan")
  expect not tab.is_visible("My juice has dripped")
  expect tally(tab) == ["2.16 kg", "1.84 kg", "4 kg"]
  expect freezer_note(tab) == [
    "Freeze 1.6 kg of plums and 200 ml of juice (from 240 g of fruit)",
    "The sugar runs short. Boiling all the juice would take 150 g more sugar.",
  ]
  expect method_steps(tab)[0] == "Measure out 1.8 L of juice."
}

test "a jelly that gave less juice than was guessed is boiled to the last drop" {
  tab = guess_with_some_frozen()
  measure_juice(tab, "1000", "2.4 kg")
  expect weights(tab) == ["1 L", "750 g"]
  expect freezer_note(tab)
    == ["Freeze 1.6 kg of plums", "That's the fruit that didn't go into your juice."]
}

test "if she simmered the whole heap after all, there's only juice to freeze" {
  tab = guess_with_some_frozen()
  measure_juice(tab, "2700", "all 4 kg")
  expect tally(tab) == ["2.666 kg", "1.334 kg", "4 kg"]
  expect freezer_note(tab)[0] == "Freeze 900 ml of juice (from 1.334 kg of fruit)"
}

// From the juice step, goes back to a guess with this much sugar, and then on to measure again.
fn guess_again(tab: BrowserTab, sugar: Str) {
  tab.click("Not yet")
  tab.click("Next")
  tab.type("Weight of sugar", sugar)
  jump_to(tab, "Plan")
  tab.reload()
  tab.click("My juice has dripped")
}

test "a simmered weight that one guess offered doesn't outlive it" {
  set_time_limit(120s)
  tab = guess_with_some_frozen()
  tab.click("My juice has dripped")
  tab.type("Juice in the jug", each("", "2000"))
  guess_again(tab, "5")
  expect tab.value(source) == "" and not tab.is_visible(css(".offer"))
  tab.type("Juice in the jug", "3000")
  tab.click("I simmered all 4 kg")
  jump_to(tab, "Plan")
  expect tally(tab) == ["4 kg", "0 g", "4 kg"] and freezer_note(tab).is_empty()
}

test "the simmered weight that's offered is the latest guess's, and says where it came from" {
  set_time_limit(120s)
  tab = guess_with_some_frozen()
  tab.click("My juice has dripped")
  guess_again(tab, "1.8")
  expect tab.texts(css(".offer > *")) == [
    "Going by a guess, the plan would simmer 3.2 kg and freeze the rest. Did you do that?",
    "I simmered 3.2 kg",
  ]
}

test "a simmered weight that she typed or cleared herself outlasts a new guess" {
  set_time_limit(120s)
  typed = each("2.4 kg", "3", "")
  tab = guess_with_some_frozen()
  tab.click("My juice has dripped")
  tab.type(source, typed)
  guess_again(tab, "1.8")
  expect tab.value(source) == typed
  expect tab.is_visible("I simmered all 4 kg")
}

test "sugar that's bought after the juice has dripped doesn't thaw the fruit that she froze" {
  set_time_limit(120s)
  tab = guess_with_some_frozen()
  measure_juice(tab, "2000", "2.4 kg")
  retype_sugar(tab, "5")
  expect tally(tab) == ["2.4 kg", "1.6 kg", "4 kg"]
  jump_to(tab, "Juice")
  guess_again(tab, "5")
  jump_to(tab, "Plan")
  expect tally(tab) == ["2.4 kg", "1.6 kg", "4 kg"]
}

test "once all her juice is boiled, the fruit that she didn't simmer asks for no supplies" {
  set_time_limit(120s)
  tab = start_measured_jelly("1500", simmered: "2")
  finish(tab, "2", [(20, 250)], "6")
  expect weights(tab) == ["1.5 L", "1.13 kg"]
  tab.click("Boil 1 done")
  expect how_far(tab) == ["You've finished, with 1 of 1 boil done"] and remarks(tab).is_empty()
  expect freezer_note(tab)
    == ["Freeze 2 kg of plums", "That's the fruit that didn't go into your juice."]
}
