// Only she knows how much of her heap went into her measured juice.
import test_tabs { BrowserTab, css, open_blank_tab }
import ./visit {
  cupboard, freezer_note, guessed_jelly, heading, how_far, jump_to, problems, tally, weights,
}

with test_tabs

const juice_question = "Has the juice dripped yet?"
const source = "Fruit that it came from"

test "she can't reach the plan until she has said what she simmered" {
  set_time_limit(120s)
  (button, used, set_aside) =
    each(("I simmered 2 kg", "2 kg", "2 kg"), ("I simmered all 4 kg", "4 kg", "0 g"))
  tab = guessed_jelly("Quinces", "4", "1.5", "6")
  expect freezer_note(tab)[0] == "Freeze 2 kg of quinces"
  tab.click("My juice has dripped")
  tab.type("Juice in the jug", "2000")
  tab.click("Next")
  expect heading(tab) == juice_question and tab.is_focused(source)
  expect problems(tab) == ["Pop a number in here first."]
  expect tab.texts(css("nav button[disabled] strong")) == ["Sugar", "Jars", "Pan", "Plan"]
  tab.visit("/?step=plan")
  expect heading(tab) == juice_question
  tab.click(button)
  expect tab.value(source) == used
  jump_to(tab, "Plan")
  expect tally(tab) == [used, set_aside, "4 kg"]
}

// As the page saved it while a blank meant the whole heap.
fn open_saved_with_a_blank(is_ticked: Bool) -> BrowserTab {
  pan = `"pan":{"capacity":6000,"fill_percent":40}`
  jars = `{"size":250,"holds":250},`.repeat(5) + `{"size":250,"holds":249}`
  boil = `"boil":{"fruit":1946,"ingredients":{"base":1460,"sugar":1100,"water":0,"lemon":0},`
    + `"jars":[`
    + jars
    + `],"over":0}`
  batch = `"batch":{"harvest":{"weighed":4000,"source":4000,"base":3000,"has_dripped":true},`
    + `"recipe":{"sugar":750,"water":0,"lemon":0,"percent_boiled_off":30},"sugar":3000,`
    + `"shelf":[`
    + "{"250,".repeat(19)}250],{pan}"
    + `}`
  ticks = `,"done":[{` + "{boil},{pan}" + `}],"basis":{` + batch + `,"done_before":0}`
  (done, cupboard) = if is_ticked {
    (ticks, `"sugar":"1.9 kg","jars":[[250,"14"]]`)
  } else {
    ("", `"sugar":"3","jars":[[250,"20"]]`)
  }

  heap =
    `"weight":"4","preserve":"jelly","jelly":{"juice":"measured","measured":"3000","simmered":""}`
  kitchen = `"kitchen":{` + cupboard + `,"pan":{"holds":"6"}}`
  tab = open_blank_tab()
  tab.store(
    :local,
    "answers",
    `{"fruit":"plum","heaps":[["plum",{` + heap + done + `}]],` + kitchen + `}`,
  )
  tab.visit("/?step=plan")
  tab
}

test "a saved blank still means the whole heap, for as long as it has a done boil" {
  set_time_limit(120s)
  tab = open_saved_with_a_blank(true)
  expect weights(tab) == ["1.46 L", "1.1 kg", "1.54 L", "1.16 kg"]
  expect tally(tab) == ["4 kg", "0 g", "4 kg"]
  tab.click("Boil 2 done")
  expect how_far(tab) == ["You've finished, with 2 of 2 boils done"]
  jump_to(tab, "Juice")
  expect tab.texts(css(".amount small")) == ["That was all 4 kg."] and tab.count(css(".offer")) == 0
  jump_to(tab, "Plan")
  for number in [2, 1] { tab.click("Boil {number} done") }
  expect heading(tab) == juice_question and tab.value(source) == ""
}

test "with no done boil it's asked about, and her other answers are kept" {
  set_time_limit(120s)
  tab = open_saved_with_a_blank(false)
  expect heading(tab) == juice_question and tab.value("Juice in the jug") == "3000"
  tab.click("I simmered all 4 kg")
  expect tab.texts(css("nav small"))
    == ["Plums", "4 kg for jelly", "measured", "3 kg", "20 jars", "6 L"]
}
