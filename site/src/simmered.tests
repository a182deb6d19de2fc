// Only she knows how much of her heap went into her measured juice.
import test_tabs { css }
import ./visit { freezer_note, guessed_jelly, heading, jump_to, problems, tally }

with test_tabs

const juice_question = "Has the juice dripped yet?"
const source = "Fruit that it came from"

test "she can't reach the plan until she has said what she simmered" {
  set_time_limit(120s)
  (button, used, set_aside) =
    each(("I simmered 2 kg", "2 kg", "2 kg"), ("I simmered all 4 kg", "4 kg", "0 g"))
  tab = guessed_jelly("Quinces", "4", "1.5", "6")
  expect freezer_note(tab)[0] == "Freeze 2 kg of quinces"
  tab.click("My juice has dripped")
  tab.type("Juice in the jug", "2000")
  tab.click("Next")
  expect heading(tab) == juice_question and tab.is_focused(source)
  expect problems(tab) == ["Pop a number in here first."]
  expect tab.texts(css("nav button[disabled] strong")) == ["Sugar", "Jars", "Pan", "Plan"]
  tab.visit("/?step=plan")
  expect heading(tab) == juice_question
  tab.click(button)
  expect tab.value(source) == used
  jump_to(tab, "Plan")
  expect tally(tab) == [used, set_aside, "4 kg"]
}
