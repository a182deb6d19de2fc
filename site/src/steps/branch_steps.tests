import test_tabs { css }
import ../visit { guessed_jelly, heading, jump_to, method_steps, problems, start, tally, weights }

with test_tabs

test "jam asks about stoning, and shows what that leaves" {
  tab = start("Plums", "4", "Jam")
  expect heading(tab) == "Did you weigh them before or after stoning?"
  tab.click("Before stoning")
  expect tab.texts(css(".remark")) == ["Without the stones, that's about 3.76 kg of fruit."]
  expect tab.texts(css(".drawing text")) == ["3.76 kg", "240 g"]
  tab.click("After stoning")
  expect tab.texts(css(".drawing text")) == ["4 kg"]
}

test "strawberries are hulled, and not stoned" {
  expect heading(start("Strawberries", "4", "Jam")) == "Did you weigh them before or after hulling?"
}

test "marmalade asks about peel, and how it's cut if there is any" {
  tab = start("Seville oranges", "2", "Marmalade")
  tab.click("Half of it")
  expect tab.texts(css(".remark")) == ["Once the pips are out, that's about 1.55 kg of fruit."]
  expect tab.count(css(".shred")) == 12 and tab.is_visible("Thick cut")
  tab.click("No peel")
  expect tab.count(css(".shred")) == 0 and not tab.is_visible("Thick cut")
}

test "jelly uses a guess until the juice is measured, and keeps the measure if she goes back" {
  tab = start("Plums", "4", "Jelly")
  tab.click("Yes, it has")
  tab.type("Juice in the jug", "2200")
  expect tab.texts(css(".drawing text")) == ["2.2 L"]
  tab.click("Not yet")
  expect tab.texts(css(".drawing text")) == ["3 L?"]
  tab.click("Yes, it has")
  expect tab.value("Juice in the jug") == "2200"
}

test "juice that's missing, or that her fruit couldn't have given, is queried" {
  tab = start("Plums", "4", "Jelly")
  tab.click("Yes, it has")
  tab.click("Next")
  expect problems(tab) == ["Pop a number in here first.", "Pop a number in here first."]
  tab.click("I simmered all 4 kg")
  tab.type("Juice in the jug", "22000")
  expect problems(tab) == ["That's more than 4 kg of fruit could give."]
  tab.type("Fruit that it came from", "10")
  expect problems(tab) == ["You only started with 4 kg."]
}

test "4 L of juice from a kilo is accepted and no more, wherever she left the guess's water" {
  set_time_limit(120s)
  tab = guessed_jelly("Lemons", "1", "5", "9")
  tab.type("Water per kilo", each("0", "3000"))
  tab.click("My juice has dripped")
  tab.type("Juice in the jug", "4001")
  tab.click("I simmered all 1 kg")
  tab.click("Next")
  expect problems(tab) == ["That's more than 1 kg of fruit could give."]
  tab.type("Juice in the jug", "3200")
  expect problems(tab).is_empty()
  jump_to(tab, "Plan")
  expect heading(tab) == "Lemon jelly, in 2 boils" and tally(tab) == ["1 kg", "0 g", "1 kg"]
  expect weights(tab) == ["1.703 L", "1.28 kg", "1.497 L", "1.12 kg"]
  jump_to(tab, "Juice")
  tab.type("Juice in the jug", "4000")
  jump_to(tab, "Plan")
  expect method_steps(tab)[0] == "Measure out 4 L of juice."
}

test "400 L of juice from the largest heap is accepted, and no more" {
  tab = start("Lemons", "100", "Jelly")
  tab.click("Yes, it has")
  tab.type("Juice in the jug", "400001")
  tab.click("I simmered all 100 kg")
  tab.click("Next")
  expect problems(tab) == ["That reads as 400.001 L, and it needs to be from 100 ml to 400 L."]
  tab.type("Juice in the jug", "400 L")
  tab.click("Next")
  expect tab.is_visible("Weight of sugar")
}
