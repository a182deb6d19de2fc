const pan = Pan { capacity: 6000, fill_percent: 40 }

expect pan.room() == 2400

test "a measured pan is rounded down" {
  // A cylinder that's 24 cm across and 14 cm deep holds 6,333 ml.
  expect capacity_of(240, 140) == 6300
}

test "fruit is simmered in as few lots as fit" {
  expect pan.simmer_lots(3000, 500) == Lots { count: 1, fruit: 3000, water: 1500 }
  expect pan.simmer_lots(3001, 500) == Lots { count: 2, fruit: 1501, water: 750 }
  expect pan.simmer_lots(0, 500).count == 0
}

test "a boil is shallow below a tenth of the pan, and not at exactly a tenth" {
  expect pan.is_shallow_with(599) and not pan.is_shallow_with(600)
  odd = Pan { ..pan, capacity: 6005 }
  expect odd.is_shallow_with(600) and not odd.is_shallow_with(601)
}

test "a smaller pan has the fewest whole liters that keep the boil to her fill line" {
  expect [1, 400, 401].map(volume => pan.smaller_for(volume)?.capacity else 0) == [1000, 1000, 2000]
  expect Pan { ..pan, fill_percent: 20 }.smaller_for(401)
    == Pan { capacity: 3000, fill_percent: 20 }
}

test "no pan is suggested that's as big as hers" {
  expect Pan { ..pan, capacity: 1000 }.smaller_for(99) is none
  expect Pan { ..pan, capacity: 1001 }.smaller_for(99)?.capacity == 1000
}
