test "the jars aren't counted until there's a number, and no count is nonsense" {
  var kitchen = Kitchen {}
  kitchen.jars[250] = " "
  expect kitchen.shelf() is none
  kitchen.jars[500] = "0"
  expect kitchen.shelf()?.size == 0
  kitchen.jars[250] = "a few"
  expect kitchen.shelf() is none
}

test "a measured pan has to come to a size that can be planned for" {
  pan = PanAnswers { sizing: :measured, holds: "9", width: "24", depth: "14" }
  expect pan.read()?.capacity == 6300
  expect PanAnswers { ..pan, width: "8" }.read() is none
  expect PanAnswers { ..pan, width: "80" }.read() is none
}
