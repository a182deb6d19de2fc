import test_tabs { BrowserTab, css }
import ../visit { finish, freezer_note, heading, start_plum_jam, tally }

with test_tabs

fn fifteen_boils() -> BrowserTab {
  tab = start_plum_jam()
  finish(tab, "3", [(50, 110)], "1")
  tab
}

fn titles(tab: BrowserTab) -> List<Text> { tab.texts(css(".boil h2")) }

test "a printed plan has every boil, each time that it's printed" {
  set_time_limit(120s)
  tab = fifteen_boils()
  expect heading(tab) == "Plum jam, in 15 boils"
  var printed = List<Text>()
  for _ in 0..2 {
    tab.set_printing(true)
    expect titles(tab) == List.filled_by(15, index => "Boil {index + 1}")
    expect not tab.is_visible("Show more boils")
    printed = tab.texts(css(".boil"))
    tab.set_printing(false)
    expect titles(tab).size == 12 and tab.is_visible("Show more boils")
  }

  tab.click("Show more boils")
  expect tab.texts(css(".boil")) == printed
}

test "the Print button draws every boil, until the printing is over" {
  set_time_limit(120s)
  tab = fifteen_boils()
  tab.click("Print")
  expect titles(tab).size == 15
  tab.set_printing(true)
  tab.set_printing(false)
  expect titles(tab).size == 12
}

// The sugar is enough for 3,750 g of the 3,760 g of stoned plums.
test "a printed plan has what to freeze, the method and the small print, but not the controls" {
  set_time_limit(120s)
  tab = fifteen_boils()
  controls = ["Print", "Start over", "Sugar per kilo", css("nav")]
  expect controls.all(control => tab.is_visible(control))
  tab.set_printing(true)
  expect controls.all(control => not tab.is_visible(control))
  expect tally(tab) == ["3.989 kg", "11 g", "4 kg"]
  expect freezer_note(tab)[0] == "Freeze 11 g of plums"
  expect tab.texts(css(".method h2")) == ["Get ready", "For each boil"]
  expect tab.has_text(css(".small-print"), "not a tested canning recipe")
}

test "nothing follows a printed plan's last line, to spill onto a blank sheet" {
  set_time_limit(120s)
  tab = fifteen_boils()
  tab.set_printing(true)
  (sheet, last_line) = (tab.bounding_box(css("html")), tab.bounding_box(css(".small-print")))
  expect sheet.y + sheet.height - (last_line.y + last_line.height) < 1.0
}
