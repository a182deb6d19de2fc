// She follows the page's words to the letter, and does nothing that they don't ask for.
import json
import test_tabs { BrowserTab, css, open_blank_tab }
import ../rules/answers { Answers }
import ../rules/changes { Change }
import ../rules/fruits { Fruit }
import ../rules/pan { FillPercent }

with test_tabs

fn open_plan(fruit: Fruit, is_jelly: Bool, water: Int, pan: Int, fill: FillPercent) -> BrowserTab {
  var given = Answers {}
  all: List<Change> = [
    :fruit(fruit),
    :heap(:weight("1")),
    :heap(:preserve(fruit.preserves()[Int(is_jelly)])),
    :heap(:weighed(:after)),
    :heap(:peel(:whole)),
    :heap(:juice(:guessed)),
    :heap(:estimate(:water, water)),
    :kitchen(:sugar("5")),
    :kitchen(:jar_count(370, "20")),
    :kitchen(:holds("{pan}")),
    :kitchen(:fill_percent(fill)),
  ]

  for change in all { changes.apply(edit given, change) }
  tab = open_blank_tab()
  tab.store(:local, "answers", json.encode(given))
  tab.visit("/?step=plan")
  tab
}

// Such as "630 ml" or "1.32 kg", in grams or milliliters.
fn amount_in(words: Str) -> F64 {
  (number, unit) = words.cut(' ')
  (number.to_float() else panic("it starts with a number"))
    * (if unit is some("kg" | "L") { 1000.0 } else { 1.0 })
}

// Her water only goes if she's told to leave the lid off until it has. 8 g of sugar fill 5 ml.
fn follow_the_method(tab: BrowserTab, fill_line: Int) {
  steps = tab.texts(css(".method:last-of-type li"))
  sugar_at = steps.find_where(step => step.starts_with("Add the sugar")) else panic("it has sugar")
  loses_half = steps[..sugar_at].any(
    step => step.contains("lid off") and step.contains("half the water has gone")
  )
  for number in 1..=tab.count(css(".boil:not(.done)")) {
    card = ".boil:nth-of-type({number + tab.count(css(".boil.done"))})"
    amounts = tab.texts(css("{card} dd")).map(it => amount_in(it))
    var level = 0.0
    for at, name in tab.texts(css("{card} dt")) {
      level += amounts[at] * match name {
        "Sugar" => 0.625
        "Water" if loses_half => 0.5
        else => 1.0
      }
    }

    shown = amount_in(tab.texts(css("{card} .pan figcaption"))[0].cut_text(" of ").0)
    expect level < shown + 0.01 and level < F64(fill_line) + 0.01
  }

  has_water = tab.texts(css(".boil:not(.done) dt")).has("Water")
  expect steps.any(step => step.contains("water")) == has_water
}

test "following the method never passes a boil's level or her fill line" {
  set_time_limit(120s)
  (fruit, is_jelly, pan, fill) = each(
    (Fruit.blackcurrant, false, 3, 45),
    (Fruit.strawberry, false, 9, 20),
    (Fruit.lime, false, 3, 38),
    (Fruit.quince, true, 6, 40),
  )

  tab = open_plan(fruit, is_jelly, each(0, 2, 600, 3000), pan, fill)
  follow_the_method(tab, pan * 10 * fill)
}

test "the method goes by the water in the boils still to do, and not by a done one's" {
  set_time_limit(120s)
  (before, after) = each((0, 600), (600, 0))
  tab = open_plan(:blackcurrant, false, before, 3, 30)
  tab.click("Boil 1 done")
  tab.type("Water per kilo", "{after}")
  follow_the_method(tab, 900)
}
