test "a weight can be written in several ways" {
  text = each("1.5", " 1,5 ", "1,500", "1.5KG", "1500 g", "1,500g", "1 kg 500 g")
  expect Entry.fruit.read(text) == 1500
}

test "pounds and inches are converted" {
  expect Entry.fruit.read("6 lb 4 oz") == 2835
  expect Entry.pan_side.read("9.5 in") == 241
}

test "what isn't clearly a weight is refused" {
  text = each(
    "",
    " ",
    "lots",
    "-2",
    "2 3",
    "2 l",
    "1.2.3",
    ".",
    "kg",
    "1/2",
    "250.5 g",
    "6 lb 4",
    "1e3",
    "99999999999999999999",
  )
  expect Entry.sugar.read(text) is none
}

test "a field's limits are included" {
  expect Entry.fruit.read(".2") == 200 and Entry.fruit.read("199 g") is none
  expect Entry.fruit.read("100") == 100_000 and Entry.fruit.read("100.001") is none
  expect Entry.sugar.read("0") == 0
}

test "jars are counted whole" {
  expect Entry.jar_count.read("12") == 12 and Entry.jar_count.read("1.5") is none
}

test "a stray space in a count of jars doesn't make a sum of it" {
  expect Entry.jar_count.read("1 2") is none
}

test "a weight that's copied from the bag in two units isn't counted twice" {
  expect Entry.sugar.read(each("1 kg 2.2 lb", "4 lb 1.81 kg", "1 kg 1000 g", "0.5 kg 500 g"))
    is none
}

test "a comma or a full stop after the pounds doesn't make a fraction of the ounces" {
  expect Entry.fruit.read(each("6 lb,12 oz", "6lb.12oz")) is none
}

test "two numbers are one amount just when they're whole units and then part of another" {
  units = ["", "kg", "g", "lb", "oz", "l", "ml", "cm", "mm", "in"]
  (entry, large, small) = (each(Entry.all), each(units), each(units))
  parts_in_one = match (entry.measure, large, small) {
    (:weight, "kg", "g") | (:volume, "l", "ml") => 1000
    (:weight, "lb", "oz") => 16
    (:length, "cm", "mm") => 10
    else => 0
  }

  for wholes in ["0", "2", "2.5", "2,5"] {
    for gap in [" ", ",", "."] {
      for parts in [0, 9, 10, 15, 16, 999, 1000] {
        is_one_number = large.is_empty() and gap != " "
        if is_one_number { continue }
        is_one_amount = wholes.size == 1 and gap == " " and parts < parts_in_one
        expect (entry.parse("{wholes}{large}{gap}{parts}{small}") is not none) == is_one_amount
      }
    }
  }
}

test "a complaint shows how the text was read" {
  expect Entry.fruit.complaint("3000")
    == "That reads as 3000 kg, and it needs to be from 200 g to 100 kg."
  expect Entry.pan.complaint("big") == "That doesn't look like an amount from 1 L to 60 L."
}

test "an amount reads back as it's shown" (entry: Entry, offset: u32) {
  amount = entry.least + Int(offset) % (entry.most - entry.least + 1)
  expect entry.parse(entry.show(amount)) == amount
}

test "any text is either read or complained about" (entry: Entry, text: Text) {
  expect entry.read(text) is not none or not entry.complaint(text).is_empty()
}
