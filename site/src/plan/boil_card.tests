import test_tabs { BrowserTab, css }
import ../visit { finish, jump_to, levels, to_sugar, weights }

with test_tabs

const scorching = "This boil is so shallow that it may scorch."

fn suggesting(size: Str) -> Text { "{scorching} Try it in a smaller pan, of at least {size}." }

fn warnings(tab: BrowserTab) -> List<Text> { tab.texts(css(".shallow")) }

fn raspberry_jam(weight: Str, sugar: Str = "1", jars: (Int, Int) = (4, 190)) -> BrowserTab {
  tab = to_sugar("Raspberries", weight, "Jam", "After picking over")
  finish(tab, sugar, [jars], "9")
  tab
}

test "a shallow boil warns, and suggests a pan by her own fill line" {
  set_time_limit(120s)
  tab = raspberry_jam("250 g")
  expect levels(tab) == ["394 ml of 9 L"] and warnings(tab) == [suggesting("1 L")]
  expect weights(tab) == ["250 g", "230 g"]
  tab.type("Fill the pan up to", "20")
  expect warnings(tab) == [suggesting("2 L")] and weights(tab) == ["250 g", "230 g"]
  tab.click("Boil 1 done")
  expect tab.is_checked("Boil 1 done")
}

// Both take 520 g of sugar, which fills 325 ml. Unrounded, the second would be shallow too.
test "a boil of exactly a tenth of the pan isn't warned of as shallow" {
  set_time_limit(120s)
  tab = raspberry_jam("574 g")
  expect levels(tab) == ["899 ml of 9 L"] and warnings(tab) == [suggesting("3 L")]
  jump_to(tab, "Heap")
  tab.type("Weight of fruit", "575 g")
  jump_to(tab, "Plan")
  expect levels(tab) == ["900 ml of 9 L"] and warnings(tab).is_empty()
}

// 200 g of lemons with no water are guessed to give 60 ml, which takes 50 g of sugar.
test "a shallow boil suggests no pan if the one that it needs is no smaller than hers" {
  set_time_limit(120s)
  tab = to_sugar("Lemons", "200 g", "Jelly", "Not yet")
  finish(tab, "1", [(4, 190)], "1")
  tab.type("Water per kilo", "0")
  expect levels(tab) == ["92 ml of 1 L"] and warnings(tab) == [scorching]
}

// A panful is 1,152 g. The first boil's 853 g fill two jars, which leaves 447 g for the second.
test "only the card of the boil that's shallow warns" {
  set_time_limit(120s)
  tab = raspberry_jam("1.3", sugar: "2", jars: (4, 500))
  tab.type("Fill the pan up to", "20")
  expect levels(tab) == ["1.335 L of 9 L", "697 ml of 9 L"]
  expect warnings(tab) == [suggesting("4 L")] and tab.count(css(".boil:last-of-type .shallow")) == 1
}

test "a shallow boil's warning fits a small phone, and is printed" {
  set_time_limit(120s)
  tab = raspberry_jam("250 g")
  tab.resize(340, 700)
  expect tab.is_visible(suggesting("1 L")) and not tab.overflows_horizontally(css("html"))
  tab.set_printing(true)
  expect tab.is_visible(suggesting("1 L"))
}
