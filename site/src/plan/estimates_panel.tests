import test_tabs { BrowserTab, css, open_tab }
import ../visit { finish, heading, jump_to, start_plum_jam, tally }

with test_tabs

fn plum_plan() -> BrowserTab {
  tab = start_plum_jam()
  finish(tab, "2.5", [(12, 370)], "6")
  tab
}

test "the plan follows an estimate, and the usual recipe brings it back" {
  tab = plum_plan()
  expect tab.texts(css(".slider strong")) == ["6%", "800 g", "100 ml", "0 ml", "25%", "40%"]
  expect tab.is_disabled("Back to the usual recipe")
  tab.type("Sugar per kilo", "1000")
  expect tally(tab) == ["2.659 kg", "1.341 kg", "4 kg"]
  tab.click("Back to the usual recipe")
  expect tally(tab) == ["3.324 kg", "676 g", "4 kg"] and tab.value("Sugar per kilo") == "800"
}

test "more headroom takes more boils" {
  tab = plum_plan()
  tab.type("Fill the pan up to", "20")
  expect heading(tab) == "Plum jam, in 5 boils"
}

test "a detour through jelly leaves the jam plan as it was, and the jelly's is waiting too" {
  tab = plum_plan()
  jam_plan = tab.texts(css(".plan"))
  jump_to(tab, "Heap")
  tab.click("Jelly")
  tab.click("Next")
  tab.click("Yes, it has")
  expect tab.value("Fruit that it came from") == ""
  tab.type("Juice in the jug", "1700")
  jump_to(tab, "Plan")
  tab.type("Sugar per liter", "600")
  expect tab.texts(css(".slider strong")) == ["600 g", "0 ml", "30%", "40%"]
  jelly_plan = tab.texts(css(".plan"))
  expect jelly_plan != jam_plan

  for (preserve, plan) in [("Jam", jam_plan), ("Jelly", jelly_plan)] {
    jump_to(tab, "Heap")
    tab.click(preserve)
    jump_to(tab, "Plan")
    expect tab.texts(css(".plan")) == plan
  }
}

test "a jam's water slider, moved in a tab that has fallen behind, doesn't water a jelly" {
  tab = plum_plan()
  elsewhere = open_tab("/", browser: "other")
  elsewhere.store(:local, "answers", tab.stored(:local, "answers"))
  jump_to(elsewhere, "Heap")
  for label in ["Jelly", "Next", "Not yet"] { elsewhere.click(label) }
  tab.store(:local, "answers", elsewhere.stored(:local, "answers"), is_heard: false)
  tab.type("Water per kilo", "500")
  expect heading(tab) == "Plum jelly, in 2 boils"
  expect tab.texts(css(".boil:first-of-type dt")) == ["Dripped juice", "Sugar"]
}
