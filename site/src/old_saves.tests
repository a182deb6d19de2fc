// Saves that earlier versions of the page wrote, oldest first. Each names a commit of its version,
// and leaves out fields that were at their defaults. They're in people's browsers, so don't update
// one to suit the code.
import test_tabs { BrowserTab, css, open_blank_tab }
import ./visit {
  cupboard, four_boils, heading, how_far, jump_to, pressable, retype_jars, retype_sugar, shares,
  tally, weights,
}

with test_tabs

const juice_question = "Has the juice dripped yet?"
const source = "Fruit that it came from"

// A tick used to be saved apart from the answers, in `marks`.
fn open_save(answers: Text, marks: Text? = none) -> BrowserTab {
  tab = open_blank_tab()
  tab.store(:local, "answers", answers)
  tab.store(:local, "ticks", marks)
  tab.visit("/?step=plan")
  tab
}

// The first version wrote this (42a0505).
const first_jelly = `
  {
    "fruit": "plum",
    "heaps": [["plum", {
      "weight": "4",
      "preserve": "jelly",
      "jelly": {"juice": "measured", "measured": "2000", "simmered": "3"}
    }]],
    "kitchen": {"sugar": "5", "jars": [[250, "20"]], "pan": {"holds": "9"}}
  }
  `

test "answers that the first version saved are still waiting" {
  tab = open_save(first_jelly)
  expect tally(tab) == ["3 kg", "1 kg", "4 kg"]
  jump_to(tab, "Juice")
  for label in ["Not yet", "Yes, it has"] { tab.click(label) }
  expect tab.value(source) == "3"
}

// The version that filled in what she simmered, from its own guess, wrote this (560ca98).
const filled_in_jelly = `
  {
    "fruit": "plum",
    "heaps": [["plum", {
      "weight": "4",
      "preserve": "jelly",
      "jelly": {
        "juice": "measured", "measured": "1000", "has_typed_simmered": false, "suggested": 2400
      }
    }]],
    "kitchen": {"sugar": "1.35", "jars": [[250, "20"]], "pan": {"holds": "9"}}
  }
  `

test "a simmered weight that a save had filled in for her is only offered" {
  tab = open_save(filled_in_jelly)
  expect tab.value("Juice in the jug") == "1000" and tab.value(source) == ""
  tab.click("I simmered 2.4 kg")
  jump_to(tab, "Plan")
  expect weights(tab) == ["1 L", "750 g"] and tally(tab) == ["2.4 kg", "1.6 kg", "4 kg"]
}

// The last version in which a tick was only a mark wrote these two (c4f6210).
const marked_jam = `
  {
    "fruit": "plum",
    "heaps": [["plum", {"weight": "6", "preserve": "jam", "jam": {"weighed": "after"}}]],
    "kitchen": {"sugar": "4", "jars": [[370, "20"]], "pan": {"holds": "6"}}
  }
  `

const mark_on_boil_1 = `{"names": ["plum jam 1: 1273 1018 127 0"]}`

test "a tick from when it was only a mark is dropped, and takes nothing" {
  set_time_limit(120s)
  tab = open_save(marked_jam, marks: mark_on_boil_1)
  expect weights(tab) == four_boils and pressable(tab) == [1] and cupboard(tab) == ["4", "20"]
}

// The version that kept done boils, but didn't yet round their amounts, wrote this (9124d8a).
const unrounded_jam = `
  {
    "fruit": "plum",
    "heaps": [["plum", {
      "weight": "4",
      "preserve": "jam",
      "jam": {"weighed": "before"},
      "done": [{
        "boil": {
          "fruit": 1015,
          "ingredients": {"base": 955, "sugar": 764, "water": 95, "lemon": 0},
          "jars": [
            {"size": 370, "holds": 370}, {"size": 370, "holds": 370}, {"size": 370, "holds": 369}
          ],
          "over": 0
        },
        "pan": {"capacity": 6000, "fill_percent": 40}
      }],
      "basis": {
        "batch": {
          "harvest": {"weighed": 4000, "source": 4000, "base": 3760},
          "recipe": {"sugar": 800, "water": 100, "lemon": 0, "percent_boiled_off": 25},
          "sugar": 2500,
          "shelf": [370, 370, 370, 370, 370, 370, 370, 370, 370, 370, 370, 370],
          "pan": {"capacity": 6000, "fill_percent": 40}
        },
        "done_before": 0
      }
    }]],
    "kitchen": {"sugar": "1.736 kg", "jars": [[370, "9"]], "pan": {"holds": "6"}}
  }
  `

const unrounded_jam_weights: List<Text> = [
  "955 g", "764 g", "95 ml", "955 g", "760 g", "100 ml", "1.215 kg", "970 g", "120 ml",
]

// Planned afresh, the rest would have 677 g to freeze.
test "a boil that was ticked before amounts were rounded is kept, and so is its plan" {
  set_time_limit(120s)
  tab = open_save(unrounded_jam)
  for (number, sugar) in [(2, "976 g"), (2, "1.736 kg"), (1, "2.5 kg")] {
    expect weights(tab) == unrounded_jam_weights and tally(tab) == ["3.324 kg", "676 g", "4 kg"]
    tab.click("Boil {number} done")
    expect cupboard(tab)[0] == sugar
  }

  expect weights(tab)[..3] == ["955 g", "760 g", "100 ml"]
}

test "a jar that she finds leaves her on a plan from before amounts were rounded" {
  set_time_limit(120s)
  tab = open_save(unrounded_jam)
  retype_jars(tab, 10, 370)
  expect weights(tab) == unrounded_jam_weights and tally(tab)[1] == "676 g"
  tab.click("Boil 2 done")
  tab.reload()
  expect weights(tab) == unrounded_jam_weights and tally(tab)[1] == "676 g"
  expect cupboard(tab) == ["976 g", "7"]
}

// The last version that took a blank "Fruit that it came from" for the whole heap wrote these two,
// before and after a tick (f793854).
const blank_jelly = `
  {
    "fruit": "plum",
    "heaps": [["plum", {
      "weight": "4",
      "preserve": "jelly",
      "jelly": {"juice": "measured", "measured": "3000", "simmered": ""}
    }]],
    "kitchen": {"sugar": "3", "jars": [[250, "20"]], "pan": {"holds": "6"}}
  }
  `

const ticked_blank_jelly = `
  {
    "fruit": "plum",
    "heaps": [["plum", {
      "weight": "4",
      "preserve": "jelly",
      "jelly": {"juice": "measured", "measured": "3000", "simmered": ""},
      "done": [{
        "boil": {
          "fruit": 1946,
          "ingredients": {"base": 1460, "sugar": 1100, "water": 0, "lemon": 0},
          "jars": [
            {"size": 250, "holds": 250}, {"size": 250, "holds": 250}, {"size": 250, "holds": 250},
            {"size": 250, "holds": 250}, {"size": 250, "holds": 250}, {"size": 250, "holds": 249}
          ],
          "over": 0
        },
        "pan": {"capacity": 6000, "fill_percent": 40}
      }],
      "basis": {
        "batch": {
          "harvest": {"weighed": 4000, "source": 4000, "base": 3000, "has_dripped": true},
          "recipe": {"sugar": 750, "water": 0, "lemon": 0, "percent_boiled_off": 30},
          "sugar": 3000,
          "shelf": [
            250, 250, 250, 250, 250, 250, 250, 250, 250, 250,
            250, 250, 250, 250, 250, 250, 250, 250, 250, 250
          ],
          "pan": {"capacity": 6000, "fill_percent": 40}
        },
        "done_before": 0
      }
    }]],
    "kitchen": {"sugar": "1.9 kg", "jars": [[250, "14"]], "pan": {"holds": "6"}}
  }
  `

test "a saved blank for what she simmered is asked about, and her other answers are kept" {
  set_time_limit(120s)
  tab = open_save(blank_jelly)
  expect heading(tab) == juice_question and tab.value("Juice in the jug") == "3000"
  tab.click("I simmered all 4 kg")
  expect tab.texts(css("nav small"))
    == ["Plums", "4 kg for jelly", "measured", "3 kg", "20 jars", "6 L"]
}

test "a saved blank for what she simmered means the whole heap, while that has a done boil" {
  set_time_limit(120s)
  tab = open_save(ticked_blank_jelly)
  expect weights(tab) == ["1.46 L", "1.1 kg", "1.54 L", "1.16 kg"]
  expect tally(tab) == ["4 kg", "0 g", "4 kg"]
  tab.click("Boil 2 done")
  expect how_far(tab) == ["You've finished, with 2 of 2 boils done"]
  jump_to(tab, "Juice")
  expect tab.texts(css(".amount small")) == ["That was all 4 kg."] and tab.count(css(".offer")) == 0
  jump_to(tab, "Plan")
  for number in [2, 1] { tab.click("Boil {number} done") }
  expect heading(tab) == juice_question and tab.value(source) == ""
}

// The first version whose ticks saved her cupboard wrote this (2456091). She bought more sugar
// between boils 2 and 3, and stayed on her plan.
const restocked_jam = `
  {
    "fruit": "plum",
    "heaps": [["plum", {
      "weight": "3.4",
      "preserve": "jam",
      "jam": {"weighed": "after"},
      "done": [
        {
          "boil": {
            "fruit": 680,
            "ingredients": {"base": 680, "sugar": 540, "water": 70, "lemon": 0},
            "jars": [{"size": 1000, "holds": 790}],
            "over": 0
          },
          "pan": {"capacity": 3000, "fill_percent": 40}
        },
        {
          "boil": {
            "fruit": 680,
            "ingredients": {"base": 680, "sugar": 540, "water": 70, "lemon": 0},
            "jars": [{"size": 1000, "holds": 790}],
            "over": 0
          },
          "pan": {"capacity": 3000, "fill_percent": 40}
        },
        {
          "boil": {
            "fruit": 680,
            "ingredients": {"base": 680, "sugar": 540, "water": 70, "lemon": 0},
            "jars": [{"size": 1000, "holds": 790}],
            "over": 0
          },
          "pan": {"capacity": 3000, "fill_percent": 40}
        }
      ],
      "basis": {
        "batch": {
          "harvest": {"weighed": 3400, "source": 3400, "base": 3400},
          "recipe": {"sugar": 800, "water": 100, "lemon": 0, "percent_boiled_off": 25},
          "sugar": 5000,
          "shelf": [1000, 1000, 1000, 1000],
          "pan": {"capacity": 3000, "fill_percent": 40}
        },
        "done_before": 0,
        "stock": {"sugar": 7080, "shelf": [1000, 1000, 1000, 1000]}
      }
    }]],
    "kitchen": {"sugar": "5.46 kg", "jars": [[1000, "1"]], "pan": {"holds": "3"}}
  }
  `

test "a save with the cupboard at her last tick opens on her plan, and keeps that cupboard" {
  set_time_limit(120s)
  tab = open_save(restocked_jam)
  expect shares(tab) == List.filled(5, "from 680 g of your heap") and tally(tab)[1] == "0 g"
  retype_sugar(tab, "6")
  expect (tab.stored(:local, "answers") else "").contains(
    `"stock":{"sugar":7080,"shelf":[1000,1000,1000,1000]}`
  )
}
