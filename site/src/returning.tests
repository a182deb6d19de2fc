// Each test leaves a branch, sees that it has no say in the plan, and comes back to its answers.
import test_tabs { BrowserTab, css }
import ./visit {
  finish, heading, jump_to, levels, method_steps, plum_plan, start, start_measured_jelly,
  start_plum_jam, tally, weights,
}

with test_tabs

fn choose(tab: BrowserTab, step: Str, labels: [Str]) {
  jump_to(tab, step)
  for label in labels { tab.click(label) }
}

fn whole_plan(tab: BrowserTab) -> List<Text> {
  jump_to(tab, "Plan")
  tab.texts(css(".plan"))
}

// Pips take 50 g of the kilo, and half of the peel takes 200 g.
fn thick_cut_lemons() -> BrowserTab {
  tab = start("Lemons", "1", "Marmalade")
  choose(tab, "Peel", ["Half of it", "Thick cut", "Next"])
  finish(tab, "3", [(12, 250)], "9")
  tab.type("Share that's peel", "40")
  expect weights(tab) == ["750 g", "1.5 kg", "1.5 L"]
  tab
}

test "a marmalade's peel, cut and sliders wait while she tries a jelly" {
  set_time_limit(120s)
  tab = thick_cut_lemons()
  marmalade = whole_plan(tab)
  choose(tab, "Heap", ["Jelly", "Next", "Not yet"])
  expect not whole_plan(tab).join("").contains("peel") and weights(tab) == ["1.3 L", "980 g"]
  tab.type("Sugar per liter", "600")
  tab.click("Back to the usual recipe")
  tab.reload()
  choose(tab, "Heap", ["Marmalade", "Next"])
  expect tab.is_checked("Half of it") and tab.is_checked("Thick cut")
  expect whole_plan(tab) == marmalade
}

test "a marmalade's peel, cut and sliders wait while she makes one from another fruit" {
  set_time_limit(120s)
  tab = thick_cut_lemons()
  lemons = whole_plan(tab)
  choose(tab, "Fruit", ["Limes", "Next"])
  tab.type("Weight of fruit", "1000 g")
  choose(tab, "Heap", ["Marmalade", "Next"])
  expect not tab.is_checked("Half of it") and tab.is_checked("Fine shreds")
  tab.click("No peel")
  jump_to(tab, "Plan")
  expect weights(tab) == ["600 g", "1.2 kg", "1.2 L"]
  choose(tab, "Fruit", ["Lemons", "Next", "Next"])
  expect tab.is_checked("Half of it") and tab.is_checked("Thick cut")
  expect whole_plan(tab) == lemons
}

test "the cut waits while she leaves the peel out" {
  set_time_limit(120s)
  tab = thick_cut_lemons()
  with_peel = whole_plan(tab)
  choose(tab, "Peel", ["No peel"])
  jump_to(tab, "Plan")
  expect method_steps(tab)[1]
    == "Leave the peel out. Juice, flesh and any peel should come to about 550 g."
  choose(tab, "Peel", ["Half of it"])
  expect tab.is_checked("Thick cut") and whole_plan(tab) == with_peel
}

// She boils 3,125 g of plums, which take 4.84 L with their sugar and water.
test "a measured pan's width and depth wait while she gives its size, and the other way round" {
  set_time_limit(120s)
  tab = start_plum_jam()
  finish(tab, "2.5", [(12, 370)], "4")
  choose(tab, "Pan", ["I'll measure it"])
  tab.type("Width inside", "24")
  tab.type("Depth inside", "5.5 in")
  measured = whole_plan(tab)
  expect heading(tab) == "Plum jam, in 2 boils" and tab.has_text(css(".boil"), "of 6.3 L")
  choose(tab, "Pan", ["I know its size"])
  expect tab.value("It holds, to the brim") == "4"
  tab.type("It holds, to the brim", "15")
  jump_to(tab, "Plan")
  expect levels(tab) == ["4.843 L of 15 L"]
  tab.reload()
  choose(tab, "Pan", ["I'll measure it"])
  expect tab.value("Width inside") == "24" and tab.value("Depth inside") == "5.5 in"
  expect whole_plan(tab) == measured
}

test "measured juice and its fruit wait while she tries a jam, and so does the jam's answer" {
  set_time_limit(120s)
  tab = start_measured_jelly("2000", simmered: "3")
  finish(tab, "5", [(20, 250)], "20")
  jelly = whole_plan(tab)
  expect tally(tab) == ["3 kg", "1 kg", "4 kg"]
  choose(tab, "Heap", ["Jam", "Next", "After stoning"])
  jump_to(tab, "Plan")
  expect tally(tab) == ["4 kg", "0 g", "4 kg"] and weights(tab) == ["4 kg", "3.2 kg", "400 ml"]
  choose(tab, "Heap", ["Jelly", "Next"])
  expect tab.value("Juice in the jug") == "2000" and tab.value("Fruit that it came from") == "3"
  expect whole_plan(tab) == jelly
  choose(tab, "Heap", ["Jam", "Next"])
  expect tab.is_checked("After stoning")
}

test "a tap on Not yet, on her way to measured juice, has no say in the plan" {
  set_time_limit(120s)
  tab = start_plum_jam()
  finish(tab, "1.5", [(20, 250)], "6")
  choose(tab, "Heap", ["Jelly", "Next", "Not yet", "Yes, it has"])
  tab.type("Juice in the jug", "2000")
  expect tab.value("Fruit that it came from") == ""
  tab.click("I simmered all 4 kg")
  jump_to(tab, "Plan")
  expect tally(tab) == ["4 kg", "0 g", "4 kg"]
}

test "the plan for her measured juice waits while she looks at the guess" {
  set_time_limit(120s)
  tab = start_measured_jelly("2000")
  finish(tab, "1.5", [(20, 250)], "6")
  measured = whole_plan(tab)
  choose(tab, "Juice", ["Not yet"])
  jump_to(tab, "Plan")
  tab.type("Juice per kilo", "1000")
  expect tally(tab) == ["2 kg", "2 kg", "4 kg"]
  tab.click("My juice has dripped")
  expect tab.value("Fruit that it came from") == "4 kg"
  expect whole_plan(tab) == measured
}

test "a detour through jelly leaves the jam plan as it was, and the jelly's is waiting too" {
  tab = plum_plan()
  jam_plan = tab.texts(css(".plan"))
  jump_to(tab, "Heap")
  tab.click("Jelly")
  tab.click("Next")
  tab.click("Yes, it has")
  expect tab.value("Fruit that it came from") == ""
  tab.type("Juice in the jug", "1700")
  tab.click("I simmered all 4 kg")
  jump_to(tab, "Plan")
  tab.type("Sugar per liter", "600")
  expect tab.texts(css(".slider strong")) == ["600 g", "0 ml", "30%", "40%"]
  jelly_plan = tab.texts(css(".plan"))
  expect jelly_plan != jam_plan

  for (preserve, plan) in [("Jam", jam_plan), ("Jelly", jelly_plan)] {
    jump_to(tab, "Heap")
    tab.click(preserve)
    jump_to(tab, "Plan")
    expect tab.texts(css(".plan")) == plan
  }
}
