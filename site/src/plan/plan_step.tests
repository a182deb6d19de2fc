import test_tabs { css }
import ../visit {
  finish, freezer_note, heading, jars_filled, levels, plum_plan, retype_jars, shares,
  start_plum_jam, tally, to_sugar, weights,
}

with test_tabs

// The sugar is enough for 3,125 g of the 3,760 g of stoned plums. A kilo of those takes 1,550 ml of
// the pan and makes 1,162 ml, so the pan takes 1,548 g, and three 370 ml jars take 955 g.
test "with too little sugar, the plan boils what it can and says what to freeze" {
  tab = plum_plan()
  expect heading(tab) == "Plum jam, in 3 boils"
  expect tab.texts(css("hgroup p"))
    == ["About 3.63 L in all, which is 9 full jars. It takes 2.49 kg of your 2.5 kg of sugar."]
  expect tally(tab) == ["3.324 kg", "676 g", "4 kg"]
  expect freezer_note(tab) == [
    "Freeze 676 g of plums",
    "The sugar runs short. Boiling it all would take 508 g more sugar.",
  ]
  expect shares(tab) == ["1.015", "1.016", "1.293"].map(kilos => "from {kilos} kg of your heap")
  expect tab.texts(css(".boil:last-of-type dt")) == ["Stoned plums", "Sugar", "Water"]
  expect weights(tab)
    == ["955 g", "760 g", "100 ml", "955 g", "760 g", "100 ml", "1.215 kg", "970 g", "120 ml"]
  expect levels(tab) == ["1.48 L of 6 L", "1.48 L of 6 L", "1.882 L of 6 L"]
  expect jars_filled(tab)
    == ["3 × 370 ml", "3 × 370 ml", "3 × 370 ml + about 300 ml in a jar for the fridge"]
}

test "the drawings show each boil's jars, and its level in the pan" {
  tab = plum_plan()
  expect tab.count(css(`.boil:first-of-type [aria-label="370 ml jar, full"]`)) == 3
  expect tab.count(css(".jar")) == 10 and tab.count(css(".jar .enamel")) == 9
  expect tab.attribute(css(`[aria-label="370 ml jar, with 301 ml in it"] .jam`), "height") == "41"
  expect tab.attribute(css(".boil:last-of-type .level"), "height") == "50"
  expect tab.attribute(css(".boil:last-of-type .foam"), "height") == "100"
  expect (tab.attribute(css(".bar div"), "style") else "").contains("83%")
}

test "when jars run short, fetching what the plan asks for uses up the heap" {
  tab = start_plum_jam()
  finish(tab, "5", [(2, 500), (1, 370)], "9")
  expect tally(tab) == ["1.254 kg", "2.746 kg", "4 kg"]
  expect jars_filled(tab) == ["2 × 500 ml + 1 × 370 ml"]
  expect freezer_note(tab)[1]
    == "The jars run short. Boiling it all would take jars for another 3 L."
  retype_jars(tab, 8, 500)
  expect tally(tab) == ["4 kg", "0 g", "4 kg"] and freezer_note(tab).is_empty()
}

test "with no sugar and no jars, it all goes in the freezer" {
  tab = start_plum_jam()
  finish(tab, "0", [(0, 250)], "6")
  expect heading(tab) == "No jam today, but nothing wasted" and weights(tab).is_empty()
  expect freezer_note(tab) == [
    "Freeze 4 kg of plums",
    "Sugar and jars both run short. Boiling it all would take 3.008 kg more sugar, and jars for another 4.37 L.",
  ]
}

test "a marmalade has its water and lemon juice" {
  tab = to_sugar("Seville oranges", "1", "Marmalade", "Half of it")
  finish(tab, "3", [(12, 250)], "9")
  expect weights(tab) == ["775 g", "1.55 kg", "1.55 L", "45 ml"]
  expect tab.texts(css("hgroup p"))
    == ["About 1.92 L in all, which is 7 full jars. It takes 1.55 kg of your 3 kg of sugar."]
}

// There's 1 kg of juice and flesh, 4 kg of pips and membranes, 500 ml of water and 60 ml of lemon
// juice. That's 5.56 L, and 1.6 L fit below the fill line.
test "a marmalade's bag of pips takes room in the pan" {
  set_time_limit(120s)
  tab = to_sugar("Seville oranges", "10", "Marmalade", "No peel")
  finish(tab, "10", [(50, 370)], "4")
  tab.type("Lost as pips and membranes", "40")
  tab.type("Share that's peel", "50")
  tab.type("Water per kilo", "500")
  tab.type("Sugar per kilo", "400")
  expect heading(tab) == "Seville orange marmalade, in 4 boils"
}

test "a tiny pan's many boils are shown a dozen at a time" {
  tab = start_plum_jam()
  finish(tab, "5", [(50, 110)], "1")
  expect heading(tab) == "Plum jam, in 15 boils" and tab.count(css(".boil")) == 12
  tab.click("Show more boils")
  expect tab.count(css(".boil")) == 15 and not tab.is_visible("Show more boils")
}

// The two jars take 860 g of plums, in four boils that each make about half a jar.
test "what fills no jar, and has none to spare, goes in a dish" {
  tab = start_plum_jam()
  finish(tab, "5", [(2, 500)], "1")
  places = ["jar", "jar", "dish", "dish"]
  expect jars_filled(tab) == places.map(place => "about 250 ml in a {place} for the fridge")
  expect tab.count(css(`[aria-label="A dish"]`)) == 2
}
