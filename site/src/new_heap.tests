import test_tabs { BrowserTab, css, open_tab }
import ./visit { finish, heading, jump_to, start_measured_jelly, stoned_plums, to_sugar, weights }

with test_tabs

const why = "You've already boiled some of this heap, so these answers can't be changed."

fn shows_as_locked(tab: BrowserTab, labels: [Str]) -> Bool {
  tab.is_visible(why)
    and tab.is_visible("Start a new heap")
    and labels.all(label => tab.is_disabled(label))
}

test "a done boil locks the weight, the preserve and the stones, until it's unticked" {
  set_time_limit(120s)
  tab = stoned_plums("6", "4")
  expect not tab.is_visible("Start a new heap")
  tab.click("Boil 1 done")
  jump_to(tab, "Heap")
  expect shows_as_locked(tab, ["Weight of fruit", "Jam", "Jelly"])
  expect tab.value("Weight of fruit") == "6" and tab.is_checked("Jam")
  tab.click("Next")
  expect shows_as_locked(tab, ["Before stoning", "After stoning"])
    and tab.is_checked("After stoning")
  jump_to(tab, "Plan")
  tab.click("Boil 1 done")
  jump_to(tab, "Heap")
  expect tab.is_enabled("Weight of fruit") and tab.is_enabled("Jelly") and not tab.is_visible(why)
}

test "a done boil locks a marmalade's peel and cut" {
  set_time_limit(120s)
  tab = to_sugar("Lemons", "1", "Marmalade", "Half of it")
  finish(tab, "3", [(12, 250)], "9")
  tab.click("Boil 1 done")
  jump_to(tab, "Peel")
  expect shows_as_locked(tab, ["All of it", "Half of it", "No peel", "Fine shreds", "Thick cut"])
}

test "a done boil locks a jelly's juice, which a new heap forgets" {
  set_time_limit(120s)
  tab = start_measured_jelly("3000")
  finish(tab, "2", [(20, 250)], "6")
  jump_to(tab, "Juice")
  expect tab.count(css(".offer")) == 1
  jump_to(tab, "Plan")
  tab.click("Boil 1 done")
  jump_to(tab, "Juice")
  expect shows_as_locked(tab, [
    "Not yet",
    "Yes, it has",
    "Juice in the jug",
    "Fruit that it came from",
  ])
  expect tab.value("Juice in the jug") == "3000" and tab.count(css(".offer")) == 0
  for label in ["Start a new heap", "Start it"] { tab.click(label) }
  tab.type("Weight of fruit", "2")
  tab.click("Next")
  expect not tab.is_checked("Yes, it has") and not tab.is_checked("Not yet")
  tab.click("Yes, it has")
  expect tab.value("Juice in the jug") == ""
}

test "a new heap asks first, and puts nothing back in the cupboard" {
  set_time_limit(120s)
  tab = stoned_plums("6", "4")
  tab.click("Boil 1 done")
  saved = tab.stored(:local, "answers")
  for label in ["Start a new heap", "Keep this heap"] { tab.click(label) }
  expect tab.stored(:local, "answers") == saved and tab.is_checked("Boil 1 done")
  for label in ["Start a new heap", "Start it"] { tab.click(label) }
  expect heading(tab) == "Lovely plums! How big is the heap?" and tab.value("Weight of fruit") == ""
  tab.type("Weight of fruit", "1")
  jump_to(tab, "Plan")
  expect tab.texts(css("nav small"))
    == ["Plums", "1 kg for jam", "after stoning", "2.98 kg", "16 jars", "6 L"]
  expect weights(tab) == ["1 kg", "800 g", "100 ml"] and not tab.is_checked("Boil 1 done")
}

test "a new heap is of the fruit that she was asked about, whichever another tab picks" {
  set_time_limit(120s)
  first = stoned_plums("6", "4")
  first.click("Boil 1 done")
  first.click("Start a new heap")
  second = open_tab("/")
  for label in ["Quinces", "Next"] { second.click(label) }
  second.type("Weight of fruit", "2")
  first.click("Start it")
  expect heading(first) == "Lovely plums! How big is the heap?"
    and first.value("Weight of fruit") == ""
  jump_to(second, "Fruit")
  for label in ["Quinces", "Next"] { second.click(label) }
  expect second.value("Weight of fruit") == "2"
}
