import test_tabs { css, open_tab }
import ./visit { finish, heading, jump_to, plum_plan, start, tally }

with test_tabs

test "the page takes the color of the fruit that she picks, and remembers it" {
  tab = open_tab("/")
  tab.click("Apricots")
  tab.reload()
  expect tab.is_checked("Apricots") and tab.count(css(".kitchen.fruit-apricot")) == 1
}

test "starting over asks first, and then forgets everything" {
  tab = plum_plan()
  tab.click("Boil 1 done")
  tab.click("Start over")
  tab.click("Keep them")
  expect heading(tab) == "Plum jam, in 3 boils"
  tab.click("Start over")
  tab.click("Clear them")
  expect heading(tab) == "What have you picked?" and not tab.is_checked("Plums")
  expect not tab.is_visible("Start over")
    and not (tab.stored(:local, "answers") else "").contains("plum")
}

test "two tabs share one set of answers" {
  first = plum_plan()
  second = open_tab("/?step=sugar")
  jump_to(first, "Heap")
  second.type("Weight of sugar", "1.504")
  first.type("Weight of fruit", "3")
  jump_to(first, "Plan")
  jump_to(second, "Plan")
  expect tally(first) == ["2 kg", "1 kg", "3 kg"] and tally(second) == tally(first)
}

test "every step fits a small phone, even with the largest heap and the smallest pan" {
  set_time_limit(120s)
  tab = start("Seville oranges", "99.999", "Marmalade")
  tab.resize(340, 700)
  tab.click("All of it")
  tab.click("Next")
  finish(tab, "100", [(200, 110), (200, 190), (200, 250), (200, 370), (200, 500)], "1")
  expect tally(tab) == ["52.631 kg", "47.368 kg", "99.999 kg"]
  for step in ["Fruit", "Heap", "Peel", "Sugar", "Jars", "Pan", "Plan"] {
    jump_to(tab, step)
    expect not tab.overflows_horizontally(css("html"))
  }
}

test "random use never breaks the page" {
  set_time_limit(120s)
  tab = plum_plan()
  tab.run_random_steps(150)
}
