import test_tabs { css }
import ../visit { heading, problems, start }

with test_tabs

test "jam asks about stoning, and shows what that leaves" {
  tab = start("Plums", "4", "Jam")
  expect heading(tab) == "Did you weigh them before or after stoning?"
  tab.click("Before stoning")
  expect tab.texts(css(".remark")) == ["Without the stones, that's about 3.76 kg of fruit."]
  expect tab.texts(css(".drawing text")) == ["3.76 kg", "240 g"]
  tab.click("After stoning")
  expect tab.texts(css(".drawing text")) == ["4 kg"]
}

test "strawberries are hulled, and not stoned" {
  expect heading(start("Strawberries", "4", "Jam")) == "Did you weigh them before or after hulling?"
}

test "marmalade asks about peel, and how it's cut if there is any" {
  tab = start("Seville oranges", "2", "Marmalade")
  tab.click("Half of it")
  expect tab.texts(css(".remark")) == ["Once the pips are out, that's about 1.55 kg of fruit."]
  expect tab.count(css(".shred")) == 12 and tab.is_visible("Thick cut")
  tab.click("No peel")
  expect tab.count(css(".shred")) == 0 and not tab.is_visible("Thick cut")
}

test "jelly uses a guess until the juice is measured, and keeps the measure if she goes back" {
  tab = start("Plums", "4", "Jelly")
  tab.click("Yes, it has")
  tab.type("Juice in the jug", "2200")
  expect tab.texts(css(".drawing text")) == ["2.2 L"]
  tab.click("Not yet")
  expect tab.texts(css(".drawing text")) == ["3 L?"]
  tab.click("Yes, it has")
  expect tab.value("Juice in the jug") == "2200"
}

test "juice that's missing, or that her fruit couldn't have given, is queried" {
  tab = start("Plums", "4", "Jelly")
  tab.click("Yes, it has")
  tab.click("Next")
  expect problems(tab) == ["Pop a number in here first."]
  tab.type("Juice in the jug", "22000")
  expect problems(tab) == ["That's more than 4 kg of fruit could give."]
  tab.type("Fruit that it came from", "10")
  expect problems(tab) == ["You only started with 4 kg."]
}
