import test_tabs { BrowserTab, css }
import ../visit { correct, cupboard, heading, jump_to, problems, retype_sugar, stoned_plums, tally }

with test_tabs

fn captions(tab: BrowserTab) -> List<Text> { tab.texts(css(".done .jars figcaption")) }

test "she can correct a done boil's jars up to those that she has, and unticking puts them all back" {
  set_time_limit(120s)
  tab = stoned_plums("6", "4", jars: (12, 370))
  expect tally(tab)[0] == "3.82 kg" and not tab.is_visible("Correct the jars")
  tab.click("Boil 1 done")
  for refused in ["13", "-1", "a few"] {
    correct(tab, 1, [(refused, 370)])
    expect problems(tab) == ["It can have taken from 0 to 12 of your 370 ml jars."]
  }

  expect captions(tab) == ["4 × 370 ml"] and cupboard(tab) == ["2.98 kg", "8"]
  correct(tab, 1, [("12", 370)])
  expect cupboard(tab) == ["2.98 kg", "0"] and tally(tab) == ["1.273 kg", "4.727 kg", "6 kg"]
  correct(tab, 1, [("5", 370)])
  expect tab.count(css(".done .jar")) == 5 and problems(tab).is_empty()
  expect cupboard(tab) == ["2.98 kg", "7"] and tally(tab) == ["3.501 kg", "2.499 kg", "6 kg"]
  tab.click("Boil 1 done")
  expect cupboard(tab) == ["4 kg", "12"] and tally(tab)[0] == "3.82 kg"
}

test "only the latest card is corrected, to full jars of any size that she has, or to none" {
  set_time_limit(120s)
  tab = stoned_plums("6", "4")
  for number in 1..=4 { tab.click("Boil {number} done") }
  jump_to(tab, "Jars")
  tab.type("110 ml jars", "3")
  tab.type("370 ml jars", "200")
  retype_sugar(tab, "0")
  expect tab.count(css(".correction")) == 1
  expect tab.texts(css(".correction label")) == ["× 370 ml", "× 110 ml"]
  correct(tab, 4, [("204", 370), ("2", 110)])
  expect captions(tab)[3] == "204 × 370 ml + 2 × 110 ml" and cupboard(tab, size: 110) == ["0", "1"]
  expect tab.texts(css("hgroup p")) == ["About 80.14 L in all, which is 218 full jars."]
  correct(tab, 4, [("0", 370), ("", 110)])
  expect captions(tab)[3] == "No jars" and cupboard(tab) == ["0", "200"]
  expect heading(tab) == "Plum jam, in 4 boils" and cupboard(tab, size: 110) == ["0", "3"]
}
