fn kitchen_with(sugar: Str, counts: [(JarSize, Text)]) -> Kitchen {
  Kitchen { sugar, jars: Map.of(counts, pair => pair) }
}

const boil = Supplies { sugar: 1018, shelf: [370, 370, 110] }

test "a boil's sugar and jars come out, and go back" {
  left = kitchen_with("2.982 kg", [(370, "18"), (110, "0"), (250, "")])
  expect exchange(kitchen_with("4", [(370, "20"), (110, "1"), (250, "")]), out: boil) == left
  expect exchange(left, back: boil) == kitchen_with("4 kg", [(370, "20"), (110, "1"), (250, "")])
}

test "nothing comes out of her cupboard unless she has it all" {
  expect exchange(kitchen_with("1017 g", [(370, "2"), (110, "1")]), out: boil) is none
  expect exchange(kitchen_with("1018 g", [(370, "1"), (110, "1")]), out: boil) is none
  expect exchange(kitchen_with("1018 g", [(370, "2")]), out: boil) is none
  expect exchange(kitchen_with("1018 g", [(370, "2"), (110, "1")]), out: boil)
    == kitchen_with("0 g", [(370, "0"), (110, "0")])
}

test "sugar and jars go back up to the form's limits, even in a size that she has removed" {
  expect exchange(kitchen_with("99.5", [(370, "199")]), back: boil)
    == kitchen_with("100 kg", [(370, "200"), (110, "1")])
}

test "jars that are swapped only meet the limit afterwards, and her sugar stays as she typed it" {
  fewer = Supplies { sugar: 0, shelf: [370] }
  expect exchange(
    kitchen_with("6 lb", [(370, "199")]),
    back: Supplies { ..boil, sugar: 0 },
    out: fewer,
  ) == kitchen_with("6 lb", [(370, "200"), (110, "1")])
}

test "every amount that the cupboard can hold reads back" {
  set_time_limit(120s)
  for entry in [Entry.sugar, :jar_count] {
    for amount in 0..=entry.most { expect entry.read(as_typed(entry, amount)) == amount }
  }
}
