import test_tabs { BrowserTab, css }
import ../visit { heading, problems, start_plum_jam }

with test_tabs

fn at_jars() -> BrowserTab {
  tab = start_plum_jam()
  tab.type("Weight of sugar", "5")
  tab.press("enter")
  tab
}

test "jars are counted by button or by typing, and line up on the shelf" {
  tab = at_jars()
  expect tab.is_disabled("One fewer 250 ml jar")
  tab.double_click("One more 250 ml jar")
  tab.type("500 ml jars", "2")
  tab.click("One fewer 500 ml jar")
  expect tab.texts(css(".shelf text")) == ["500", "250", "250"]
  expect tab.texts(css(".remark")) == [
    "Boiling it all would make about 4.37 L. Your jars hold 1 L, so some will go in the freezer.",
  ]
  tab.type("500 ml jars", "7")
  tab.type("370 ml jars", "1")
  expect tab.has_text(css(".remark"), "Your jars hold 4.37 L, which is enough.")
}

test "she can't go on with no count of jars, or with one that isn't a number" {
  tab = at_jars()
  tab.click("Next")
  expect problems(tab).size == 1
  tab.type("250 ml jars", "4")
  expect problems(tab).is_empty()
  tab.type("500 ml jars", "-1")
  tab.click("Next")
  expect problems(tab).size == 1 and heading(tab) == "Which jars are standing empty?"
}

test "a jar size of her own is added once, and Enter there doesn't leave the step" {
  tab = at_jars()
  tab.type("Another size, in ml", "5")
  tab.click("Add size")
  expect problems(tab) == ["That reads as 5 ml, and it needs to be from 30 ml to 2 L."]
  tab.type("Another size, in ml", "340")
  tab.click("Add size")
  expect tab.value("340 ml jars") == "1" and tab.is_focused("340 ml jars")
  tab.type("340 ml jars", "2")
  tab.type("Another size, in ml", "340")
  tab.press("enter")
  expect tab.texts(css(".shelf text")) == ["340", "340"]
  tab.click("Remove the 340 ml size")
  expect tab.count(css(".shelf text")) == 0 and not tab.is_visible("340 ml jars")
}

fn at_pan() -> BrowserTab {
  tab = at_jars()
  tab.type("250 ml jars", "4")
  tab.click("Next")
  tab
}

test "the pan step shows where a boil starts, and how far it may climb" {
  tab = at_pan()
  tab.type("It holds, to the brim", "6")
  tab.type("Fill the pan up to", "30")
  expect tab.texts(css(".remark")) == ["In a pan of 6 L, no boil will start above 1.8 L."]
  expect tab.texts(css(".drawing text")) == ["starts at 30%", "may climb to 60%"]
}

test "a pan can be measured, and the size that she gave before is waiting" {
  tab = at_pan()
  tab.type("It holds, to the brim", "9")
  tab.click("I'll measure it")
  tab.type("Width inside", "8")
  tab.type("Depth inside", "14")
  tab.click("Make my plan")
  expect problems(tab) == ["That pan holds 700 ml, and a plan needs one of 1 L to 60 L."]
  tab.type("Width inside", "24")
  expect tab.texts(css(".remark")) == ["In a pan of 6.3 L, no boil will start above 2.52 L."]
  tab.click("I know its size")
  expect tab.texts(css(".remark")) == ["In a pan of 9 L, no boil will start above 3.6 L."]
}
