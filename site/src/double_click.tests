import test_tabs { BoundingBox, BrowserTab, css, wait }
import ./visit { heading, levels, stock_up, to_sugar, weights }

with test_tabs

test "a double click on Make my plan leaves her fill line where she set it" {
  set_time_limit(120s)
  (width, height) = each((1440, 800), (1920, 950))
  tab = to_sugar("Plums", "5", "Jam", "After stoning")
  tab.resize(width, height)
  stock_up(tab, "5", [(20, 370)], "6")
  tab.type("Fill the pan up to", "25")
  tab.double_click("Make my plan")
  for _ in 0..2 {
    expect tab.value("Fill the pan up to") == "25" and heading(tab) == "Plum jam, in 6 boils"
    expect levels(tab)
      == ["1.48 L", "1.48 L", "985 ml", "1.48 L", "985 ml", "1.34 L"].map(it => "{it} of 6 L")
    tab.reload()
  }
}

test "a double click on Make my plan doesn't change how far a marmalade boils down" {
  set_time_limit(120s)
  tab = to_sugar("Seville oranges", "2", "Marmalade", "Half of it")
  tab.resize(1440, 800)
  stock_up(tab, "5", [(12, 370)], "9")
  button = tab.bounding_box("Make my plan")
  tab.point_at("Make my plan", button.width / 2.0, button.height / 2.0 + 8.0)
  tab.double_click("Make my plan")
  expect tab.value("Boils down by") == "25" and weights(tab)[0] == "745 g"
}

type Pointer = mouse | finger

// `x` and `y` are from the window's corner.
fn press_twice(tab: BrowserTab, pointer: Pointer, button: Str, x: F64, y: F64) {
  match pointer {
    :mouse => {
      box = tab.bounding_box(button)
      tab.point_at(button, x - box.x, y - box.y)
      tab.double_click(button)
    }
    :finger => for _ in 0..2 {
      page = tab.bounding_box(css("html"))
      tab.finger_down(css("html"), x - page.x, y - page.y)
      tab.finger_up()
      wait(100ms)
    }
  }
}

// The middle of each control's overlap with the button, leaving out its rounded ends.
fn spots_under(button: BoundingBox, controls: [BoundingBox]) -> List<(F64, F64)> {
  controls.filter_map(control => {
    left = max(button.x + 20.0, control.x)
    right = min(button.x + button.width - 20.0, control.x + control.width)
    top = max(button.y + 2.0, control.y)
    bottom = min(button.y + button.height - 2.0, control.y + control.height)
    if left < right and top < bottom { ((left + right) / 2.0, (top + bottom) / 2.0) } else { none }
  })
}

// A button that puts other controls where it was. `opener` is what shows it, if it's in a dialog.
type Door { step: Text, button: Text, opener: Text? = none }

const doors: List<Door> = [
  Door { step: "fruit", button: "Next" },
  Door { step: "heap", button: "Back" },
  Door { step: "heap", button: "Next" },
  Door { step: "branch", button: "Back" },
  Door { step: "branch", button: "Next" },
  Door { step: "sugar", button: "Back" },
  Door { step: "sugar", button: "Next" },
  Door { step: "jars", button: "Back" },
  Door { step: "jars", button: "Next" },
  Door { step: "pan", button: "Back" },
  Door { step: "pan", button: "Make my plan" },
  Door { step: "pan", button: "Keep them", opener: "Start over" },
  Door { step: "plan", button: "My juice has dripped" },
]

fn go_to_door(tab: BrowserTab, door: Door, saved: Text?) {
  tab.store(:local, "answers", saved)
  tab.visit("/?step={door.step}")
  if door.opener is some(opener) { tab.click(opener) }
  tab.hover(door.button)
  wait(1s)
}

// In all but the phone's window, "Make my plan" or "Keep them" has a slider under it.
test "whichever control comes under the pointer, a double press does just what one press does" {
  set_time_limit(300s)
  (pointer, width, height) = each(
    (Pointer.finger, 900, 420),
    (Pointer.finger, 390, 760),
    (Pointer.mouse, 1000, 600),
    (Pointer.mouse, 1000, 1040),
  )

  tab = to_sugar("Quinces", "4", "Jelly", "Not yet")
  stock_up(tab, "5", [(4, 370)], "6")
  tab.resize(width, height)
  saved = tab.stored(:local, "answers")
  for door in doors {
    go_to_door(tab, door, saved)
    button = tab.bounding_box(door.button)
    tab.click(door.button)
    wait(1s)
    after_one = (tab.stored(:local, "answers"), tab.screen())
    for (x, y) in spots_under(button, tab.bounding_boxes(css("input, label, .asking button"))) {
      go_to_door(tab, door, saved)
      press_twice(tab, pointer, door.button, x, y)
      expect (tab.stored(:local, "answers"), tab.screen()) == after_one
    }
  }
}

test "a slider still follows a mouse, a finger and the keys, once the double click is over" {
  set_time_limit(120s)
  fill = "Fill the pan up to"
  tab = to_sugar("Plums", "5", "Jam", "After stoning")
  tab.resize(1440, 800)
  stock_up(tab, "5", [(20, 370)], "6")
  button = tab.bounding_box("Make my plan")
  tab.double_click("Make my plan")
  tab.press_in(fill, "left")
  expect tab.value(fill) == "39"

  wait(1s)
  slider = tab.bounding_box(fill)
  (where_she_clicked, middle) = (button.x + button.width / 2.0 - slider.x, slider.height / 2.0)
  tab.point_at(fill, where_she_clicked, middle)
  tab.pointer_down()
  expect tab.value(fill) == "37"
  tab.point_at(fill, 1.0, middle)
  tab.pointer_up()
  expect tab.value(fill) == "20"

  tab.finger_down(fill, 8.0, middle)
  tab.finger_move(fill, slider.width - 1.0, middle)
  tab.finger_up()
  tab.reload()
  expect tab.value(fill) == "45"
}

test "a double click on Make my plan doesn't give the keys to the slider that comes under it" {
  set_time_limit(120s)
  tab = to_sugar("Plums", "5", "Jam", "After stoning")
  tab.resize(1440, 800)
  stock_up(tab, "5", [(20, 370)], "6")
  tab.double_click("Make my plan")
  tab.press("left")
  expect tab.value("Fill the pan up to") == "40"
}

test "two quick presses on one slider both move it" {
  set_time_limit(120s)
  fill = "Fill the pan up to"
  tab = to_sugar("Plums", "5", "Jam", "After stoning")
  tab.resize(1440, 800)
  stock_up(tab, "5", [(20, 370)], "6")
  wait(1s)
  slider = tab.bounding_box(fill)
  for (past_middle, percent) in [(0.0, "32"), (25.0, "34")] {
    tab.point_at(fill, slider.width / 2.0 + past_middle, slider.height / 2.0)
    tab.pointer_down()
    tab.pointer_up()
    expect tab.value(fill) == percent
    wait(100ms)
  }
}
