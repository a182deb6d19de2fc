import test_tabs { css, open_tab }
import ./visit { finish, heading, jump_to, problems, start, start_plum_jam }

with test_tabs

test "a step that's unanswered says so, and holds her there" {
  tab = open_tab("/")
  tab.click("Next")
  expect problems(tab) == ["Pick a fruit to begin."] and tab.is_focused(css(".problem"))
  tab.click("Plums")
  tab.click("Next")
  tab.type("Weight of fruit", "3000")
  expect problems(tab).is_empty()
  tab.click("Next")
  expect problems(tab) == [
    "That reads as 3000 kg, and it needs to be from 200 g to 100 kg.",
    "Choose one of these to go on.",
  ]
  expect tab.is_focused("Weight of fruit")
  tab.type("Weight of fruit", "3000 g")
  tab.click("Jam")
  expect problems(tab).is_empty() and tab.texts(css(".unit")) == ["= 3 kg"]
  expect tab.texts(css(".drawing text")) == ["3 kg"]
}

test "the trail shows her answers, and only leads to steps that she has reached" {
  tab = start("Limes", "1,5", "Marmalade")
  expect tab.texts(css("nav small")) == ["Limes", "1.5 kg for marmalade"]
  expect tab.texts(css("nav button[disabled] strong")) == ["Sugar", "Jars", "Pan", "Plan"]
  jump_to(tab, "Fruit")
  expect heading(tab) == "What have you picked?"
}

test "the browser's Back goes back a step, and a reload keeps what's half typed" {
  tab = start("Plums", "4", "Jam")
  tab.back()
  tab.type("Weight of fruit", "6 l")
  tab.reload()
  expect tab.value("Weight of fruit") == "6 l" and tab.is_checked("Jam")
}

test "an address that's ahead of her answers opens the first open step, and stays there" {
  tab = open_tab("/?step=plan")
  tab.click("Plums")
  expect heading(tab) == "What have you picked?"
}

test "another fruit starts afresh, and the first one's answers are waiting" {
  tab = start_plum_jam()
  finish(tab, "2.5", [(12, 370), (1, 110)], "6")
  jump_to(tab, "Fruit")
  tab.click("Quinces")
  expect tab.texts(css("nav small")) == ["Quinces"]
  tab.click("Plums")
  expect tab.texts(css("nav small"))
    == ["Plums", "4 kg for jam", "before stoning", "2.5 kg", "13 jars", "6 L"]
}
