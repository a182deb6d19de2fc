import test_tabs { css }
import ../visit {
  finish, freezer_note, plum_plan, remarks, retype_sugar, start_plum_jam, stoned_plums, tally,
}

with test_tabs

test "the sugar step says whether there's enough" {
  tab = start_plum_jam()
  tab.type("Weight of sugar", "2.5")
  expect tab.texts(css(".remark"))
    == ["Boiling it all would take 3.008 kg. You're 508 g short, so some will go in the freezer."]
  expect tab.texts(css(".drawing text")) == ["1 kg", "1 kg", "500 g"]
  tab.type("Weight of sugar", "3008 g")
  expect tab.texts(css(".remark")) == ["Boiling it all would take 3.008 kg. You have enough."]
}

// Boil 1 leaves 2,985 g of plums, which come to 2,806 g once they're stoned.
test "once a boil is done the remarks are about the rest, and fetching what it lacks is enough" {
  set_time_limit(120s)
  tab = plum_plan()
  tab.click("Boil 1 done")
  expect remarks(tab) == [
    "Boiling the rest would take 2.245 kg. You're 505 g short, so some will go in the freezer.",
    "Boiling the rest would make about 3.26 L. Your jars hold 3.33 L, which is enough.",
  ]
  expect freezer_note(tab)[1] == "The sugar runs short. Boiling it all would take 505 g more sugar."
  retype_sugar(tab, "2.245")
  expect tally(tab) == ["4 kg", "0 g", "4 kg"]
  for number in 2..=3 { tab.click("Boil {number} done") }
  expect remarks(tab).is_empty()
}

// She has just the sugar for it all. Boil 1's 1,032 g go down for three 500 ml jars, and its 1,018
// g go up for four 370 ml jars, which leaves her 1,988 g.
test "her sugar will do for a plan that boils it all, however a done boil was rounded" {
  set_time_limit(120s)
  (jars, remark) = each(
    ((9, 500), "1.977 kg. You have enough."),
    ((13, 370), "1.991 kg. Yours will do for the boils that are planned."),
  )

  tab = start_plum_jam()
  finish(tab, "3.008", [jars], "6")
  tab.click("Boil 1 done")
  expect remarks(tab)[0] == "Boiling the rest would take {remark}"
  expect tally(tab) == ["4 kg", "0 g", "4 kg"]
}

// Each of the four boils makes half a jar, and the last two go in dishes.
test "her jars will do for her plan, though a done boil has only half filled one" {
  set_time_limit(120s)
  tab = stoned_plums("860 g", "1", jars: (2, 500), liters: "1")
  tab.click("Boil 1 done")
  expect remarks(tab)[1]
    == "Boiling the rest would make about 750 ml. Your jars hold 500 ml, which will do for the boils that are planned."
}
