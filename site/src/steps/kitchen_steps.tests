import test_tabs { BrowserTab, css }
import ../visit {
  finish, freezer_note, heading, problems, remarks, retype_sugar, start_plum_jam, stoned_plums,
  tally,
}

with test_tabs

fn at_jars() -> BrowserTab {
  tab = start_plum_jam()
  tab.type("Weight of sugar", "5")
  tab.press("enter")
  tab
}

test "the sugar step says whether there's enough" {
  tab = start_plum_jam()
  tab.type("Weight of sugar", "2.5")
  expect tab.texts(css(".remark"))
    == ["Boiling it all would take 3.008 kg. You're 508 g short, so some will go in the freezer."]
  expect tab.texts(css(".drawing text")) == ["1 kg", "1 kg", "500 g"]
  tab.type("Weight of sugar", "3008 g")
  expect tab.texts(css(".remark")) == ["Boiling it all would take 3.008 kg. You have enough."]
}

test "jars are counted by button or by typing, and line up on the shelf" {
  tab = at_jars()
  expect tab.is_disabled("One fewer 250 ml jar")
  tab.double_click("One more 250 ml jar")
  tab.type("500 ml jars", "2")
  tab.click("One fewer 500 ml jar")
  expect tab.texts(css(".shelf text")) == ["500", "250", "250"]
  expect tab.texts(css(".remark")) == [
    "Boiling it all would make about 4.37 L. Your jars hold 1 L, so some will go in the freezer.",
  ]
  tab.type("500 ml jars", "7")
  tab.type("370 ml jars", "1")
  expect tab.has_text(css(".remark"), "Your jars hold 4.37 L, which is enough.")
}

test "she can't go on with no count, or with one that isn't a number" {
  tab = at_jars()
  tab.click("Next")
  expect problems(tab).size == 1
  tab.type("250 ml jars", "4")
  expect problems(tab).is_empty()
  tab.type("500 ml jars", "-1")
  tab.click("Next")
  expect problems(tab).size == 1 and heading(tab) == "Which jars are standing empty?"
}

test "a size of her own is added once, and Enter there doesn't leave the step" {
  tab = at_jars()
  tab.type("Another size, in ml", "5")
  tab.click("Add size")
  expect problems(tab) == ["That reads as 5 ml, and it needs to be from 30 ml to 2 L."]
  tab.type("Another size, in ml", "340")
  tab.click("Add size")
  expect tab.value("340 ml jars") == "1" and tab.is_focused("340 ml jars")
  tab.type("340 ml jars", "2")
  tab.type("Another size, in ml", "340")
  tab.press("enter")
  expect tab.texts(css(".shelf text")) == ["340", "340"]
  tab.click("Remove the 340 ml size")
  expect tab.count(css(".shelf text")) == 0 and not tab.is_visible("340 ml jars")
}

fn at_pan() -> BrowserTab {
  tab = at_jars()
  tab.type("250 ml jars", "4")
  tab.click("Next")
  tab
}

test "the pan step shows where a boil starts, and how far it may climb" {
  tab = at_pan()
  tab.type("It holds, to the brim", "6")
  tab.type("Fill the pan up to", "30")
  expect tab.texts(css(".remark")) == ["In a pan of 6 L, no boil will start above 1.8 L."]
  expect tab.texts(css(".drawing text")) == ["starts at 30%", "may climb to 60%"]
}

test "a pan can be measured, and the size that she gave before is waiting" {
  tab = at_pan()
  tab.type("It holds, to the brim", "9")
  tab.click("I'll measure it")
  tab.type("Width inside", "8")
  tab.type("Depth inside", "14")
  tab.click("Make my plan")
  expect problems(tab) == ["That pan holds 700 ml, and a plan needs one of 1 L to 60 L."]
  tab.type("Width inside", "24")
  expect tab.texts(css(".remark")) == ["In a pan of 6.3 L, no boil will start above 2.52 L."]
  tab.click("I know its size")
  expect tab.texts(css(".remark")) == ["In a pan of 9 L, no boil will start above 3.6 L."]
}

// Boil 1 leaves 2,985 g of plums, which come to 2,806 g once they're stoned.
test "once a boil is done the remarks are about the rest, and fetching what it lacks is enough" {
  set_time_limit(120s)
  tab = start_plum_jam()
  finish(tab, "2.5", [(12, 370)], "6")
  tab.click("Boil 1 done")
  expect remarks(tab) == [
    "Boiling the rest would take 2.245 kg. You're 505 g short, so some will go in the freezer.",
    "Boiling the rest would make about 3.26 L. Your jars hold 3.33 L, which is enough.",
  ]
  expect freezer_note(tab)[1] == "The sugar runs short. Boiling it all would take 505 g more sugar."
  retype_sugar(tab, "2.245")
  expect tally(tab) == ["4 kg", "0 g", "4 kg"]
  for number in 2..=3 { tab.click("Boil {number} done") }
  expect remarks(tab).is_empty()
}

// She has just the sugar for it all. Boil 1's 1,032 g go down for three 500 ml jars, and its 1,018
// g go up for four 370 ml jars, which leaves her 1,988 g.
test "rounding doesn't send any to the freezer, while the plan that she's on boils it all" {
  set_time_limit(120s)
  (jars, remark) = each(
    ((9, 500), "1.977 kg. You have enough."),
    ((13, 370), "1.991 kg. Yours will do for the boils that are planned."),
  )

  tab = start_plum_jam()
  finish(tab, "3.008", [jars], "6")
  tab.click("Boil 1 done")
  expect remarks(tab)[0] == "Boiling the rest would take {remark}"
  expect tally(tab) == ["4 kg", "0 g", "4 kg"]
}

// Each of the four boils makes half a jar, and the last two go in dishes.
test "nor does a jar that a done boil has only half filled" {
  set_time_limit(120s)
  tab = stoned_plums("860 g", "1", jars: (2, 500), liters: "1")
  tab.click("Boil 1 done")
  expect remarks(tab)[1]
    == "Boiling the rest would make about 750 ml. Your jars hold 500 ml, which will do for the boils that are planned."
}
